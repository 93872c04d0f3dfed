// What's waiting for someone, with a link to where it's done.
import icons { Icon }
import ../../share/dates
import ../../src/loose_ends { Job, LooseEnds, ToDo }
import ./loose_end_words { LooseEnd }

// `is_named` adds the season's name to the headings, for a screen that has several seasons' lists.
pub view ToDoLists(to_do: ToDo, is_named: Bool = false) {
  suffix = if is_named { " · {to_do.season}" } else { "" }

  <JobList season_id={to_do.season_id} jobs={to_do.jobs} suffix={suffix}/>
  if to_do.loose_ends is some(ends) {
    <LooseEndList season_id={to_do.season_id} ends={ends} suffix={suffix}/>
  }
}

// A secretary's list.
view JobList(season_id: Int, jobs: List<Job>, suffix: Str) {
  if jobs.is_empty() { return }

  <aside class="to-do" aria-label="For your club to do{suffix}">
    <h2>"For your club to do{suffix}"</h2>
    <ul>
      for job in jobs {
        <Item href="/seasons/{season_id}/matches/{job.match_id}">
          <span class="two-lines">
            {job_text(job.needs_answer, job.needs_result, job.needs_claim)}
            <small>"Against {job.opponent}, {dates.day(job.date)}"</small>
          </span>
        </Item>
      }
    </ul>
  </aside>
}

table job_text(needs_answer: Bool, needs_result: Bool, needs_claim: Bool) -> Str {
  true  | _     | _     => "Agree to the result, or dispute it"
  false | true  | true  => "Claim for the trip, and say if it was played"
  false | true  | false => "Say if it was played"
  false | false | _     => "Claim for the trip"
}

// The treasurer's list.
pub view LooseEndList(season_id: Int, ends: LooseEnds, suffix: Str = "") {
  kinds = LooseEnd.all.filter(it => it.count_in(ends) > 0)

  if kinds.is_empty() { return }

  <aside class="to-do" aria-label="Loose ends{suffix}">
    <h2>"Loose ends{suffix}"</h2>
    <ul>
      for kind in kinds key kind {
        <Item href={address_of(kind, season_id)}>{kind.in_list(ends)}</Item>
      }
    </ul>
  </aside>
}

// The screen that lists the rows which a loose end counts.
fn address_of(kind: LooseEnd, season_id: Int) -> Href {
  match kind {
    :disputed => "/seasons/{season_id}/matches?filter=stage:disputed"
    :needs_agreement => "/seasons/{season_id}/matches?filter=stage:needs_agreement"
    :needs_result => "/seasons/{season_id}/matches?filter=stage:needs_result"
    :needs_fare => "/seasons/{season_id}/fares?show=missing"
    :not_claimed => "/seasons/{season_id}/matches?filter=is_unclaimed:true"
  }
}

view Item(href: Href, children: view()) {
  <li><a href={href}>children()<Icon name={icons.chevron_right}/></a></li>
}
