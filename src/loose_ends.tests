import test_tabs { css }
import server/scenarios
import ./helpers { Association, association, claim_call, standing_of }
import ./main { play }
import ./results

with scenarios

fn untidy_season() -> Association {
  it = association()
  it.play_season()  // Kingston hasn't claimed for its trip to Hanover on 6 February.
  _ = it.add_match(it.portland, it.kingston, on: "2027-02-27")
  _ = it.add_match(it.kingston, it.hanover, on: "2027-02-20")
  _ = it.add_match(it.hanover, it.kingston, on: "2027-03-06")
  disputed = it.add_match(it.hanover, it.portland)
  it.pat.send(claim_call(disputed, it.portland, 30_000))
  it.pat.send(Server.results.record(standing_of(it.pat, disputed), :home_absent))
  it.hal.send(Server.results.dispute(standing_of(it.hal, disputed), "We were there."))
  it
}

test "a secretary is reminded of their own club's past matches" with test_tabs {
  play(() => {
    it = untidy_season()
    tab = it.kim.open_tab("/")
    expect tab.texts(css(".to-do li")) == [
      "Claim for the trip Against Hanover, Sat 6 Feb 2027",
      "Say if it was played Against Hanover, Sat 20 Feb 2027",
      "Claim for the trip, and say if it was played Against Portland, Sat 27 Feb 2027",
    ]

    tab.click(css(".to-do li:nth-child(2) a"))
    tab.click("It was played")
    tab.click("Pool")
    expect tab.count(css(".to-do li")) == 2
  })
}

test "each of the treasurer's loose ends leads to the rows that it counts" with test_tabs {
  play(() => {
    tab = untidy_season().treasurer.open_tab("/")
    expect tab.count(css(".to-do li")) == 4
    for (job, rows) in [
      ("1 result is disputed", "Hanover v Portland"),
      ("2 matches have no result", "Kingston v Hanover, Portland v Kingston"),
      (
        "3 trips haven't been claimed",
        "Hanover v Kingston, Kingston v Hanover, Portland v Kingston",
      ),
    ] {
      tab.click(job)
      expect tab.texts(css("tbody a")).join(", ") == rows
      tab.back()
    }

    tab.click("1 trip is waiting for a fare")
    expect tab.is_visible("Fare from Portland to Hanover")
  })
}

test "a secretary is reminded from the day of the match" with test_tabs {
  play(() => {
    it = association()
    _ = it.add_match(it.kingston, it.portland, on: "2027-03-01")
    _ = it.add_match(it.kingston, it.hanover, on: "2027-03-02")
    expect it.kim.open_tab("/").texts(css(".to-do small")) == ["Against Portland, Mon 1 Mar 2027"]
  })
}
