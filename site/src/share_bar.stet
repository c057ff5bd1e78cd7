// A suggestion's share of yes answers, as a bar and a figure.
pub view ShareBar(percent: Int) {
  <span class="share">
    <span class="track" aria-hidden="true">
      <span class="fill" style.width="{percent}%"></span>
    </span>
    <strong class="number">"{percent}%"</strong>
  </span>
}
