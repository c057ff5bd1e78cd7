// One card in a patron's hand. Its buttons give way to a stamp in the same space, so that nothing
// moves under the pointer.
import icons { Icon }
import ../../src/rows/card { Answer }
import ../../src/voting { HandCard }
import ./index_card { IndexCard }

pub view CardToJudge(card: HandCard) {
  <IndexCard wording={card.wording} class="dealt" tabindex="-1">
    <div class="verdict">
      if card.answer is some(answer) {
        <p class="stamp {answer.name}" role="status">{stamp_text(answer)}</p>
      } else if card.is_answered {
        <p class="stamp" role="status">"Answered"</p>
      } else {
        <AnswerButton card={card} answer={:yes}><Icon name={icons.thumbs_up}/>"Yes"</AnswerButton>
        <AnswerButton card={card} answer={:no}><Icon name={icons.thumbs_down}/>"No"</AnswerButton>
        <AnswerButton card={card} answer={:skip}>"Skip"</AnswerButton>
      }
    </div>
  </IndexCard>
}

// Yes and No look alike, so that neither is the easy one to press.
view AnswerButton(card: HandCard, answer: Answer, children: view()) {
  <button
    class.ghost={answer is :skip}
    aria-label="{spoken(answer)} {card.wording.title}"
    on.click={await Server.voting.answer(card.id, answer)}
  >
    children()
  </button>
}

table spoken(answer: Answer) -> Str {
  :yes  => "Yes to"
  :no   => "No to"
  :skip => "Skip"
}

table stamp_text(answer: Answer) -> Str {
  :yes  => "You said yes"
  :no   => "You said no"
  :skip => "Skipped"
}
