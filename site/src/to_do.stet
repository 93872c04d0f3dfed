// What's waiting for someone, with a link to where it's done.
import icons { Icon }
import ../../share/dates
import ../../src/loose_ends { LooseEnds, Reminder, ToDo }

// The lists of several seasons, each under its season's name.
pub view ToDoLists(seasons: List<ToDo>) {
  for it in seasons {
    <Reminders season_id={it.season_id} reminders={it.reminders} suffix=" · {it.season}"/>
    if it.loose_ends is some(ends) {
      <LooseEndList season_id={it.season_id} ends={ends} suffix=" · {it.season}"/>
    }
  }
}

// A secretary's list.
pub view Reminders(season_id: Int, reminders: List<Reminder>, suffix: Str = "") {
  if reminders.is_empty() { return }

  <aside class="to-do" aria-label="For your club to do{suffix}">
    <h2>"For your club to do{suffix}"</h2>
    <ul>
      for reminder in reminders {
        <Job href="/seasons/{season_id}/matches/{reminder.match_id}">
          <span class="two-lines">
            {job_for(reminder.needs_answer, reminder.needs_result, reminder.needs_claim)}
            <small>"Against {reminder.opponent}, {dates.day(reminder.date)}"</small>
          </span>
        </Job>
      }
    </ul>
  </aside>
}

table job_for(needs_answer: Bool, needs_result: Bool, needs_claim: Bool) -> Str {
  true  | _     | _     => "Agree to the result, or dispute it"
  false | true  | true  => "Claim for the trip, and say if it was played"
  false | true  | false => "Say if it was played"
  false | false | _     => "Claim for the trip"
}

// The treasurer's list.
pub view LooseEndList(season_id: Int, ends: LooseEnds, suffix: Str = "") {
  results = ends.disputed + ends.needs_agreement + ends.needs_result

  if results + ends.needs_fare + ends.not_claimed == 0 { return }

  <aside class="to-do" aria-label="Loose ends{suffix}">
    <h2>"Loose ends{suffix}"</h2>
    <ul>
      if ends.disputed > 0 {
        <Job href="/seasons/{season_id}/matches?filter=stage:disputed">
          "{ends.disputed.with_noun("result is", "results are")} disputed"
        </Job>
      }
      if ends.needs_agreement > 0 {
        <Job href="/seasons/{season_id}/matches?filter=stage:needs_agreement">
          "{ends.needs_agreement.with_noun("result is", "results are")} waiting for a club to agree"
        </Job>
      }
      if ends.needs_result > 0 {
        <Job href="/seasons/{season_id}/matches?filter=stage:needs_result">
          "{ends.needs_result.with_noun("match has", "matches have")} no result"
        </Job>
      }
      if ends.needs_fare > 0 {
        <Job href="/seasons/{season_id}/fares?show=missing">
          "{ends.needs_fare.with_noun("trip is", "trips are")} waiting for a fare"
        </Job>
      }
      if ends.not_claimed > 0 {
        <Job href="/seasons/{season_id}/matches?filter=is_unclaimed:true">
          "{ends.not_claimed.with_noun("trip hasn't", "trips haven't")} been claimed"
        </Job>
      }
    </ul>
  </aside>
}

view Job(href: Href, children: view()) {
  <li><a href={href}>children()<Icon name={icons.chevron_right}/></a></li>
}
