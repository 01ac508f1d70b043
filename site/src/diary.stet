// The meetings on a guest's page. It's drawn from their Diary, so it can only count the unfound.
import ./game
import ./help { MeetingLaws }
import ./playback
import ./rules/meetings { Meeting }
import ./rules/notes
import ./rules/planner { Kind }
import ./words

pub view Diary() {
  live diary = notes.diary_of(game.chosen_guest, game.party, game.all_notes)

  <section class="diary" aria-label="Meetings">
    <h2>"Meetings found: {@diary.found.size} of {@diary.total}"</h2>
    <ol>
      for meeting in @diary.found key meeting { <li><Entry meeting={meeting}/></li> }
    </ol>
    if game.number == Kind.reunion.first { <MeetingLaws/> }
  </section>
}

view Entry(meeting: Meeting) {
  <button on.click={playback.show_meeting(meeting)}>
    <b>"{words.time(meeting.from)}, in {meeting.room().noun}"</b>
    " " <span>{words.quote(meeting.left, game.party)}</span>
    " " <span>{words.quote(meeting.right, game.party)}</span>
  </button>
}
