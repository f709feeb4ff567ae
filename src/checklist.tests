// How the handover's checklist is drawn. The page's text can't show that, so these run in Chromium.
import random
import test_tabs { BrowserTab, css }
import server/scenarios { anonymous, checkpoint }
import ../share/roles { Role }
import ../share/shoes { all_ticked }
import ./account { UserName, mailed_code, signed_in }
import ./helpers { agree, offer, size, spikes }
import ./main { play }
import ./people
import ./requests { Wish }
import ./reset

fn add_person(login: Str, name: UserName, role: Role) -> scenarios.TestClient {
  since = checkpoint()
  signed_in("admin").send(Server.people.invite(name, "{login}@example.com", role))
  anonymous().send(Server.reset.set_password(mailed_code(login, since), "a-password"))
  signed_in(login)
}

// The donor's 10 starts a chain of these runners, and the last one's pair goes on the shelf.
fn open_checklist(donor: UserName, runners: [UserName]) -> BrowserTab {
  clients = List.filled_by(runners.size, i => add_person("r{i}", runners[i], :runner))
  for i, client in clients {
    needs = F64(10 - i)
    outgrown = spikes(needs - 1.0, "Old")
    client.send(Server.requests.ask(Wish { needs: size(needs), ticks: all_ticked, outgrown }))
  }

  offer(add_person("donor", donor, :supporter), 10.0)
  for client in clients { agree(client) }
  tab = signed_in("admin").open_tab("/chains")
  tab.click("Hand over")
  tab
}

// In each row, all of the giver's name is left of the arrow, and all of the taker's is right of it.
fn expect_left_to_right(tab: BrowserTab, rows: Int) {
  [givers, arrows, takers] =
    ["giver", "arrow", "taker"].map(part => tab.bounding_boxes(css(".transfer .{part}"))) else never
  expect givers.size == rows and arrows.size == rows and takers.size == rows
  for i, arrow in arrows {
    expect givers[i].x + givers[i].width <= arrow.x + rounding
    expect arrow.x + arrow.width <= takers[i].x + rounding
  }

  expect not tab.overflows_horizontally(css("dialog[open]"))
}

const rounding = 0.5  // in pixels

test "a pair goes from left to right between names in Arabic or Hebrew" with scenarios, test_tabs {
  play(() => {
    (donor, layla, omar) =
      (UserName(each("Sam", "דוד כהן")), UserName("ليلى حسن"), UserName("عمر خالد"))
    tab = open_checklist(donor, [layla, omar, "Cy"])
    expect tab.texts(css(".transfer .giver")) == [donor, layla, omar, "Cy"]
    expect tab.texts(css(".transfer .taker")) == [layla, omar, "Cy", "The shelf"]
    for width in [1280, 390, 320] {
      tab.resize(width, 800)
      expect_left_to_right(tab, 4)
    }
  })
}

// Words in either direction, with the marks that set a direction or end a paragraph, and enough to
// make a name wrap.
const pieces: List<Text> = [
  "ليلى", "חנה", "Ann", "李", "42", " ", "(", "!", "→", "\n", "\u{2029}", "\u{200f}", "\u{202b}",
  "\u{202c}", "\u{202e}", "\u{2067}", "\u{2069}", "WWWWWWWWWWWWWWWWWWWW", "عبد الرحمن بن محمد ",
]

fn drawn_name(edit rng: random.Rng) -> UserName {
  var name: Text = ["عمر", "דוד", "Bo"][rng.below(3)]
  for _ in 0..rng.below(5) {
    piece = pieces[rng.below(pieces.size)]
    name = if rng.below(2) == 0 { name + piece } else { piece + name }
  }

  UserName(name)
}

test "every pair goes from left to right, whatever the names hold" with scenarios, test_tabs {
  set_time_limit(5m)
  play(() => {
    var rng = random.new(each(0..8)), names = List<UserName>()
    for _ in 0..9 { names.push(drawn_name(edit rng)) }
    tab = open_checklist(names[0], names[1..])
    for width in [1280, 320] {
      tab.resize(width, 800)
      expect_left_to_right(tab, 9)
    }
  })
}

// Otherwise its brackets, its numbers and any word in another script would be out of place.
test "each name reads in the direction of its own script" with scenarios, test_tabs {
  play(() => {
    tab = open_checklist("Sam (דוד)", ["ليلى (Layla)"])
    expect_left_to_right(tab, 2)
    expect tab.texts(css(".giver:dir(rtl), .taker:dir(rtl)")) == ["ليلى (Layla)", "ليلى (Layla)"]
  })
}
