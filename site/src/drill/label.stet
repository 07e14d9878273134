// The label on a caller's product. What a gap hides is never put in the page.
import ../rules/readings { Reading }
import ../rules/recalls { Recall }

pub view ProductLabel(recall: Recall, reading: Reading) {
  live text = reading.text(recall)

  <figure class="product-label" style.--characters={@text.size}>
    <figcaption>{recall.product}<span class="barcode"></span></figcaption>
    <code>
      for at in 0..recall.segments.size {
        if at > 0 { {recall.separator} }
        <Part printed={reading.part(recall, at)} is_torn={reading.gap == :missing(at)}/>
      }
    </code>
  </figure>
}

view Part(printed: Str, is_torn: Bool) {
  if is_torn {
    <span class="torn" role="img" aria-label="torn off">{printed}</span>
  } else if printed.cut('?') is (before, some(after)) {
    {before}<span class="smudge" role="img" aria-label="smudge">"?"</span>{after}
  } else {
    {printed}
  }
}
