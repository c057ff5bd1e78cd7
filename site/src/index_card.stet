// A suggestion, drawn as a card from a library's catalog.
import icons { Icon }
import ../../share/topics { Topic }
import ../../src/rows/suggestion { Wording }

// `children` goes at the foot of the card.
pub view IndexCard(wording: Wording, children: view(), ...article) {
  <article class="index-card" aria-label={wording.title} ...>
    // As a heading, "Something else" would read like an instruction.
    if wording.topic is :other {
      <div class="topic"></div>
    } else {
      <p class="topic"><TopicIcon topic={wording.topic}/>{wording.topic.label}</p>
    }
    <h3 dir="auto">{wording.title}</h3>
    <p class="details" dir="auto">{wording.details}</p>
    children()
  </article>
}

view TopicIcon(topic: Topic) {
  match topic {
    :sessions => <Icon name={icons.clock}/>
    :space => <Icon name={icons.armchair}/>
    :equipment => <Icon name={icons.monitor}/>
    :printing => <Icon name={icons.printer}/>
    :help => <Icon name={icons.hand_helping}/>
    :other => {}
  }
}
