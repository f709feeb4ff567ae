// The drawing of a racing shoe, and the ways that a pair is shown with it.
import ../../share/shoes { Kind, Shoes, ShoeSize, kind_text, size_text }

pub view Spike() {
  <svg class="spike" viewBox="0 0 64 32" aria-hidden="true">
    <path
      fill="currentColor"
      d="M5 4c1-2 3-2 4 0 2 5 8 6 12 2l3-3c1-1 2-1 3 0 6 7 14 11 24 12 5 .5 9 0 11 1 1 1 0 3-2 4-4 3-10 5-17 5-8 0-13-4-21-4-5 0-9 1-14 1C2 22 2 11 5 4z"
    />
    <path
      fill="currentColor"
      d="M34 25l2 6 2-5zM41 26l2 6 2-6zM48 25.6l3 5.4 1-6.4zM55 23.6l3.5 4.4.3-6.2z"
    />
    <path class="laces" d="M29 7.5l-3 4M34 11l-3 4M39.5 13.5l-2.5 4"/>
  </svg>
}

// A size on a small plate, as it's drawn on the track.
pub view SizeTag(size: ShoeSize) {
  <span class="size-tag"><Spike/><b>{size_text(size)}</b></span>
}

pub view KindTag(kind: Kind?) { <span class="kind-tag">{kind_text(kind)}</span> }

pub view PairSummary(shoes: Shoes) {
  <div class="pair">
    <SizeTag size={shoes.size}/>
    <div>
      <strong>{shoes.model}</strong> " " <KindTag kind={shoes.kind}/>
      if not shoes.note.is_blank() { <small>{shoes.note}</small> }
    </div>
  </div>
}
