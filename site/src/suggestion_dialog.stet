// "Suggest a program". The answer stays as it was given, so that what's used is what was read.
import calls { Seen }
import icons { Icon }
import widgets/dialog
import ../../share/direction { isolated }
import ../../share/playing_time { clock }
import ../../share/repertoire { Piece, played }
import ../../share/suggestion { max_optional, Proposal, Suggestion }
import ../../src/programs { ProgramId }
import ../../src/suggestions { Answer }
import ./shortage_notes { ShortageNotes }
import ./verdict { timing_note }

pub view SuggestButton(id: ProgramId) {
  var answer: Answer? = none

  <button on.click={@answer = await Server.suggestions.ask(id)}>
    <Icon name={icons.lightbulb}/>"Suggest a program"
  </button>
  if @answer is some(answer) {
    <SuggestionDialog id={id} answer={answer} on.close={@answer = none}/>
  }
}

view SuggestionDialog(id: ProgramId, answer: Answer, on.close) {
  <dialog.Dialog class="suggestion" aria-label="Suggestion" on.close={on.close()}>
    <h2>{heading(answer.suggestion)}</h2>
    <form
      on.submit={
        // allow(unchecked-edit): No refresh changes an answer, so this basis is the one that was read.
        await Server.suggestions.use(id, Seen.of(answer.basis))
        await on.close()
      }
    >
      <Explanation suggestion={answer.suggestion}/>
      if answer.waiting_count > 0 {
        <p class="muted">
          "{answer.waiting_count.with_noun("waiting piece was", "waiting pieces were")} left out."
        </p>
      }
      <footer>
        <button type="button" on.click={on.close()}>"Close"</button>
        if answer.suggestion is :found(_) { <button class="primary">"Use this program"</button> }
      </footer>
    </form>
  </dialog.Dialog>
}

table heading(suggestion: Suggestion) -> Str {
  :already_ready => "This program is already ready"
  :found(_)      => "A program that would be ready"
  :too_many(_)   => "There are too many pieces to choose from"
  else           => "No set of these pieces would be ready"
}

view Explanation(suggestion: Suggestion) {
  match suggestion {
    :already_ready => <p>"Nothing has to move."</p>
    :found(proposal) => <ProposalDetails proposal={proposal}/>
    :too_many(count) => <p>
      "{count} pieces are neither locked nor waiting, and a suggestion can choose from up to {max_optional}. Have some locked, or remove some."
    </p>
    :competing(shortages) => {
      <p>"The pieces that aren't waiting can't meet every requirement, even with the reserves."</p>
      <ShortageNotes shortages={shortages} among={:accepted}/>
    }
    :nearest(seconds, timing) => <p>
      "Every set that meets the requirements and keeps the locked pieces is outside the time limits. The nearest total is {clock(seconds)}"
      if timing_note(timing) is some(note) { ", {note}" }
      "."
    </p>
  }
}

view ProposalDetails(proposal: Proposal) {
  <dl>
    <Moves label="Comes in" pieces={proposal.coming_in}/>
    <Moves label="Goes into reserve" pieces={proposal.going_out}/>
  </dl>
  <ol class="list" aria-label="The suggested program">
    for piece in played(proposal.pieces) {
      <li>
        <div>
          <span>{piece.name()}</span>
          <small>
            if proposal.assessment.counted_as(piece.id) is some(requirement) {
              "Counts as {isolated(requirement.wording.name)}"
            } else {
              "Counts for nothing"
            }
          </small>
        </div>
        <span class="number">"{piece.details.length}"</span>
      </li>
    }
  </ol>
  <p class="figure"><strong>{clock(proposal.assessment.seconds)}</strong>" of music"</p>
}

view Moves(label: Str, pieces: [Piece]) {
  if not pieces.is_empty() {
    <div>
      <dt>{label}</dt>
      for piece in pieces { <dd>{piece.name()}</dd> }
    </div>
  }
}
