// Draws a chain as a track with a lane for each runner. The starts are staggered, so the pair that
// one runner passes on is above the pair that the next one takes.
import icons { Icon }
import ../../src/shown { ShownChain, ShownPair, ShownStep }
import ./spike { KindTag, SizeTag }

pub view Track(chain: ShownChain) {
  <figure>
    <ol class="track" style.--gaps="{max(1, chain.steps.size - 1)}">
      for i, step in chain.steps key i {
        <li class.mine={step.is_mine} style.--lane="{i}">
          <span class="lane-number" aria-hidden="true">"{i + 1}"</span>
          <strong class="who">{runner_label(step)}</strong>
          <Leg step={step} is_last={i == chain.steps.size - 1}/>
          if chain.outcome is :open { <Answer has_agreed={step.has_agreed}/> }
        </li>
      }
    </ol>
    <figcaption>
      "Each runner takes the solid pair and passes on the outlined one."
      if chain.steps.last()?.gives is not none { " The last goes on the team's shelf." }
    </figcaption>
  </figure>
}

pub view Progress(chain: ShownChain) {
  agreed = chain.steps.count(step => step.has_agreed)

  if agreed == chain.steps.size {
    <span class="status success">"Everyone has agreed"</span>
  } else {
    <span class="status warning">"{agreed} of {chain.steps.size} agreed"</span>
  }
}

fn runner_label(step: ShownStep) -> Text {
  if step.is_mine { "You" } else { step.runner?.name else "A runner" }
}

view Leg(step: ShownStep, is_last: Bool) {
  <div class="course">
    <div class="leg">
      <span class="sr-only">"takes "</span>
      <Baton pair={step.takes}/>
      if step.gives is some(pair) {
        <Icon name={icons.chevrons_right}/>
        <span class="sr-only">
          if is_last { " and shelves " } else { " and passes on " }
        </span>
        <span class="given"><Baton pair={pair}/></span>
      } else {
        <Icon name={icons.flag}/>
        <small>" Finish"</small>
      }
    </div>
  </div>
}

// A pair's kind is there only if the reader may see its description.
view Baton(pair: ShownPair) {
  <span class="baton">
    <SizeTag size={pair.size}/>
    if pair.shoes is some(described) { " " <KindTag kind={described.kind}/> }
  </span>
}

view Answer(has_agreed: Bool) {
  <span class="answer" class.agreed={has_agreed}>
    <Icon name={if has_agreed { icons.check } else { icons.hourglass }}/>
    if has_agreed { "Agreed" } else { "Deciding" }
  </span>
}
