import ./desk
import ./night { Change }
import ./wording

// The region is there even while it's empty, so that a screen reader announces its first sentence.
pub view ReadAloud(change: Change?) {
  <div role="status">
    if change is some(latest) {
      <figure>
        <figcaption class="eyebrow">"Read aloud"</figcaption>
        <blockquote>{wording.sentence(latest)}</blockquote>
      </figure>
    }
  </div>
}

// A pair's latest sentence, with the earlier ones folded away in case a captain disputes one.
pub view Transcript(history: [Change]) {
  <ReadAloud change={history.last()}/>
  if history.size > 1 {
    earlier = history[..history.size - 1]
    <details>
      <summary>{earlier.size.with_noun("earlier step", "earlier steps")}</summary>
      <ol class="earlier">
        for i, change in earlier.reversed() key i {
          <li><time>"{wording.time_of(change, desk.league)} "</time>{wording.sentence(change)}</li>
        }
      </ol>
    </details>
  }
}
