import test_tabs { BrowserTab, css }
import server/scenarios { TestClient }
import ./helpers {
  Association, address_of, association, claim_call, dispute, question_for, report, says,
}
import ./main { play }
import ./matches { Match }
import ./people { invited }
import ./records
import ./results
import ./seasons

with scenarios

fn untidy_season() -> Association {
  it = association()
  it.play_season()  // Kingston hasn't claimed for its trip to Hanover on 6 February.
  _ = it.add_match(it.portland, it.kingston, on: "2027-02-27")
  _ = it.add_match(it.kingston, it.hanover, on: "2027-02-20")
  _ = it.add_match(it.hanover, it.kingston, on: "2027-03-06")
  disputed = it.add_match(it.hanover, it.portland)
  it.pat.send(claim_call(disputed, it.portland, 30_000))
  report(it.pat, disputed, :home_absent)
  dispute(it.hal, disputed, "We were there.")
  it
}

test "a secretary's jobs are their own club's past matches" with test_tabs {
  play(() => {
    it = untidy_season()
    tab = it.kim.open_tab("/")
    expect tab.texts(css(".to-do li")) == [
      "Claim for the trip Against Hanover, Sat 6 Feb 2027",
      "Say if it was played Against Hanover, Sat 20 Feb 2027",
      "Claim for the trip, and say if it was played Against Portland, Sat 27 Feb 2027",
    ]

    tab.click(css(".to-do li:nth-child(2) a"))
    tab.click("It was played")
    tab.click("Pool")
    expect tab.count(css(".to-do li")) == 2
  })
}

test "each of the treasurer's loose ends leads to the rows that it counts" with test_tabs {
  play(() => {
    tab = untidy_season().treasurer.open_tab("/")
    expect tab.count(css(".to-do li")) == 4
    for (job, rows) in [
      ("1 result is disputed", "Hanover v Portland"),
      ("2 matches have no result", "Kingston v Hanover, Portland v Kingston"),
      (
        "3 trips haven't been claimed",
        "Hanover v Kingston, Kingston v Hanover, Portland v Kingston",
      ),
    ] {
      tab.click(job)
      expect tab.texts(css("tbody a")).join(", ") == rows
      tab.back()
    }

    tab.click("1 trip is waiting for a fare")
    expect tab.is_visible("Fare from Portland to Hanover")
  })
}

test "a match is a job from its day" with test_tabs {
  play(() => {
    it = association()
    _ = it.add_match(it.kingston, it.portland, on: "2027-03-01")
    _ = it.add_match(it.kingston, it.hanover, on: "2027-03-02")
    expect it.kim.open_tab("/").texts(css(".to-do small")) == ["Against Portland, Mon 1 Mar 2027"]
  })
}

test "a closed season's own screens have nothing to do, even with a trip unclaimed" with test_tabs {
  play(() => {
    it = association()
    it.record(it.unclaimed_match(), :played)
    tabs = [copy it.pat, copy it.treasurer].map(person => person.open_tab("/seasons/{it.season}"))
    expect tabs.map(headings) == [["For your club to do"], ["Loose ends"]]
    it.close()
    for tab in tabs {
      tab.reload()
      expect tab.is_visible("Closed") and headings(tab).is_empty()
      tab.click("Payments")
      expect says(tab, "Every club has settled up.")
    }
  })
}

fn headings(tab: BrowserTab) -> List<Text> { tab.texts(css(".to-do h2")) }

// ## With several seasons

fn start(it: Association, name: records.Name) -> Association {
  Association { ..it, season: it.treasurer.send(Server.seasons.start(name)) }
}

// Each heading on the person's first screen, followed by its jobs.
fn first_screen(person: TestClient) -> List<Text> {
  person.open_tab("/").texts(css(".to-do h2, .to-do li"))
}

test "a trip to claim stays on the first screen for as long as its season is open" with test_tabs {
  play(() => {
    it = association()
    shown = it.add_match(it.kingston, it.hanover, on: "2026-11-07")
    it.record(shown, :played)
    _ = start(it, "Cup")
    job: List<Text> = [
      "For your club to do · 2027 League",
      "Claim for the trip Against Kingston, Sat 7 Nov 2026",
    ]
    loose_end: List<Text> = ["Loose ends · 2027 League", "1 trip hasn't been claimed"]
    expect first_screen(it.hal) == job and first_screen(it.treasurer) == loose_end
    expect first_screen(it.pat).is_empty()

    tab = it.hal.open_tab("/")
    expect tab.texts(css(".season")) == ["Cup"]
    expect says(tab, "The pool starts with the first match that's played.")
    tab.click(css(".to-do a"))
    expect tab.address() == address_of(shown)
    office = it.treasurer.open_tab("/")
    office.click("1 trip hasn't been claimed")
    expect office.texts(css("tbody a")) == ["Kingston v Hanover"]

    it.close()
    expect first_screen(it.hal).is_empty() and first_screen(it.treasurer).is_empty()
    it.treasurer.send(it.reopening())
    expect first_screen(it.hal) == job and first_screen(it.treasurer) == loose_end
  })
}

test "the first screen has a secretary's jobs from two seasons, each under its name"
    with test_tabs {
  play(() => {
    it = association()
    shown = it.add_match(it.kingston, it.portland, on: "2026-11-14")
    report(it.kim, shown, :called_off)
    cup = start(it, "Cup")
    _ = cup.add_match(it.kingston, it.portland, on: "2026-11-21")
    jobs: List<Text> = [
      "For your club to do · 2027 League",
      "Agree to the result, or dispute it Against Kingston, Sat 14 Nov 2026",
      "For your club to do · Cup",
      "Claim for the trip, and say if it was played Against Kingston, Sat 21 Nov 2026",
    ]
    expect first_screen(it.pat) == jobs
    it.pat.send(Server.results.agree(question_for(it.pat, shown)))
    expect first_screen(it.pat) == jobs[2..]
  })
}

test "a treasurer who is a secretary has both lists, and a pool screen has only its own season's"
    with test_tabs {
  play(() => {
    it = association()
    _ = it.unclaimed_match()
    _ = start(it, "Cup").add_match(it.kingston, it.portland, on: "2026-12-12")
    tab = invited("tia", :treasurer, it.portland).0.open_tab("/")
    expect headings(tab) == [
      "For your club to do · 2027 League",
      "Loose ends · 2027 League",
      "For your club to do · Cup",
      "Loose ends · Cup",
    ]

    tab.visit("/seasons/{it.season}")
    expect headings(tab) == ["For your club to do", "Loose ends"]
    expect tab.texts(css(".to-do small")) == ["Against Kingston, Sat 5 Dec 2026"]
  })
}

const agreeing = "Agree to the result, or dispute it"

// How far a match has got, and what that leaves for each of its clubs to do.
table Progress | for_hosts: Str         | for_visitors: Str {
  upcoming     | ""                     | ""
  untouched    | "Say if it was played" | "Claim for the trip, and say if it was played"
  claimed      | "Say if it was played" | "Say if it was played"
  played       | ""                     | "Claim for the trip"
  called_off   | ""                     | agreeing
  no_show      | agreeing               | "Claim for the trip"
  disputed     | ""                     | ""
}

type Position = Int where 0 <= it <= 2

data Meeting { season: Position, home: Position, away: Position, progress: Progress }
  where home != away

fn arrange(it: Association, meeting: Meeting, day: Int) -> Match {
  (ids, people) =
    ([copy it.kingston, copy it.portland, copy it.hanover], [copy it.kim, copy it.pat, copy it.hal])
  (host, visitor) = (copy people[meeting.home], copy people[meeting.away])
  year = if meeting.progress is :upcoming { 2027 } else { 2026 }
  shown = it.add_match(ids[meeting.home], ids[meeting.away], on: "{year}-11-{day.zero_pad(2)}")
  match meeting.progress {
    :upcoming | :untouched => {}
    :claimed => visitor.send(claim_call(shown, ids[meeting.away], 500))
    :played => it.record(shown, :played)
    :called_off => report(host, shown, :called_off)
    :no_show => report(visitor, shown, :home_absent)
    :disputed => {
      report(host, shown, :called_off)
      dispute(visitor, shown, "We played.")
    }
  }

  shown
}

test "the first screen has all that's waiting in each open season, once, and nothing else" (
  drawn: List<Meeting>,
  closed: Position?,
) with test_tabs {
  set_time_limit(3m)
  play(() => {
    it = association()
    names: List<records.Name> = ["2027 League", "Cup", "Shield"]
    all = [copy it, start(it, names[1]), start(it, names[2])]
    meetings = drawn[..min(drawn.size, 6)].filter(one => one.season != closed)
    listed =
      List.filled_by(meetings.size, i => arrange(all[meetings[i].season], meetings[i], i + 1))
    if closed is some(season) {
      _ = arrange(all[season], Meeting { season, home: 0, away: 1, progress: :played }, 30)
      all[season].close()
    }

    for club, secretary in [copy it.kim, copy it.pat, copy it.hal] {
      tab = secretary.open_tab("/")
      jobs = meetings.map(one => job_of(one, club))
      expect tab.count(css(".to-do li")) == jobs.count(job => not job.is_empty())
      for i, job in jobs {
        if job.is_empty() { continue }
        link = "[aria-label$='{names[meetings[i].season]}'] a[href='{address_of(listed[i])}']"
        expect tab.texts(css(link)).map(text => Text(text.cut_text(" Against").0)) == [job]
      }
    }

    office = it.treasurer.open_tab("/")
    for season, name in names {
      links = "[aria-label$='{name}'] a[href^='/seasons/{all[season].season}/']"
      progress = meetings.filter(one => one.season == season).map(one => one.progress)
      expect office.texts(css(links)).map(text => text.cut(' ').0.to_int() else 0)
        == [
          progress.count(one => one is :disputed),
          progress.count(one => one is :called_off | :no_show),
          progress.count(one => one is :untouched | :claimed),
          progress.count(one => one is :untouched | :played | :no_show),
        ].filter(count => count > 0)
    }
  })
}

fn job_of(meeting: Meeting, club: Int) -> Text {
  if club == meeting.home { return meeting.progress.for_hosts }
  if club == meeting.away { meeting.progress.for_visitors } else { "" }
}
