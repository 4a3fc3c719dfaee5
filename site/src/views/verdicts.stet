// Tells the editor what became of a puzzle, and what she can do if it was left out.
import ../book/edition { Verdict }
import ../desk
import ../layout/advice
import ../layout/plan { Plan }
import ../puzzles/puzzle { Puzzle }

// A long list of one kind of mistake says no more than its first few.
const most_messages = 5

pub fn summary(verdict: Verdict) -> Text {
  match verdict {
    :printed(position) => arrangement_of(desk.edition?.book.plans[position] else return "")
    :unfit(_, _) => "Unfit"
    :faulty(_) => "Needs mending"
  }
}

fn arrangement_of(plan: Plan) -> Text {
  match plan.job.cut {
    :whole => "One spread"
    :repeated => "Grid on {plan.parts.size.with_noun("spread", "spreads")}"
    :sections => plan.parts.size.with_noun("section", "sections")
  }
}

pub view Status(verdict: Verdict) {
  <span
    class="status"
    class.success={verdict is :printed(_)}
    class.warning={verdict is :faulty(_)}
    class.danger={verdict is :unfit(_, _)}
  >
    {summary(verdict)}
  </span>
}

pub view Faults(messages: [Text]) {
  <div class="verdict faulty">
    <strong>"This puzzle is left out until it's mended."</strong>
    <Messages messages={messages}/>
  </div>
}

pub view Unfit(puzzle: Puzzle, clues: [Int]) {
  live reasons = advice.reasons(puzzle, desk.format, clues)
  live remedies = advice.remedies(puzzle, desk.format)

  <div class="verdict unfit">
    <strong>"This puzzle is unfit, and is left out of the book."</strong>
    <Messages messages={@reasons}/>
    if @remedies.is_empty() {
      <p>"No quick remedy was found. Try another page size, or two changes together."</p>
    } else {
      <div class="row" role="group" aria-label="Changes that would make it fit">
        for remedy in @remedies key remedy.label {
          <button class="small" on.click={desk.set_format(remedy.format)}>{remedy.label}</button>
        }
      </div>
    }
  </div>
}

view Messages(messages: [Text]) {
  <ul>
    for index, message in messages[..min(most_messages, messages.size)] key index {
      <li>{message}</li>
    }
    if messages.size > most_messages { <li>"And {messages.size - most_messages} more."</li> }
  </ul>
}
