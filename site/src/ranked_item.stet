// One suggestion in the published results.
import ../../src/results { RankedLine }
import ./share_bar { ShareBar }

pub view RankedItem(line: RankedLine) {
  <li class="ranked">
    <span class="place" class.first={line.place == 1}>"{line.place}"</span>
    <div class="words">
      <h3>{line.wording.title}</h3>
      if not line.wording.details.is_blank() { <p class="muted details">{line.wording.details}</p> }
    </div>
    <div class="score">
      <ShareBar percent={line.percent}/>
      <small class="muted counts">"{line.yes} yes, {line.no} no, {line.skips} skipped"</small>
    </div>
  </li>
}
