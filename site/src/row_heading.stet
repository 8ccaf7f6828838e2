// How a row begins, in the episode list and in the queue. Each of those lays the two parts out.

// `children` is the small line below the title.
pub view RowHeading(ordinal: Str, title: Str, to: Href, children: view()) {
  <span class="ordinal">{ordinal}</span>
  <div class="heading">
    <a href={to}>{title}</a>
    <small class="aside">children()</small>
  </div>
}
