// One suggestion in a patron's hand. Its buttons give way to a stamp in the same space, so that
// nothing moves under the pointer.
import icons { Icon }
import ../../src/rows/ballot { Answer }
import ../../src/voting { SuggestionInHand }
import ./index_card { IndexCard }

pub view SuggestionToJudge(suggestion: SuggestionInHand) {
  <IndexCard wording={suggestion.wording} class="dealt" tabindex="-1">
    <div class="verdict">
      if suggestion.answer is some(answer) {
        <p class="stamp {answer.name}" role="status">{stamp_text(answer)}</p>
      } else if suggestion.is_answered {
        <p class="stamp" role="status">"Answered"</p>
      } else {
        <AnswerButton suggestion={suggestion} answer={:yes}>
          <Icon name={icons.thumbs_up}/>"Yes"
        </AnswerButton>
        <AnswerButton suggestion={suggestion} answer={:no}>
          <Icon name={icons.thumbs_down}/>"No"
        </AnswerButton>
        <AnswerButton suggestion={suggestion} answer={:skip}>"Skip"</AnswerButton>
      }
    </div>
  </IndexCard>
}

// Yes and No look alike, so that neither is the easy one to press.
view AnswerButton(suggestion: SuggestionInHand, answer: Answer, children: view()) {
  <button
    class.ghost={answer is :skip}
    aria-label="{spoken(answer)} {suggestion.wording.title}"
    on.click={await Server.voting.answer(suggestion.id, answer)}
  >
    children()
  </button>
}

table spoken(answer: Answer) -> Str {
  :yes  => "Yes to"
  :no   => "No to"
  :skip => "Skip"
}

table stamp_text(answer: Answer) -> Str {
  :yes  => "You said yes"
  :no   => "You said no"
  :skip => "Skipped"
}
