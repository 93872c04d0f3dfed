// A result that would cost the other club waits for that club to agree.
import test_tabs { css }
import server/scenarios
import ./helpers { association, standing_of }
import ./main { play }
import ./results

with scenarios

const waiting =
  "The season can't be closed yet. It has results that are waiting for a club to agree."

test "a club that stayed away can't escape the cost by saying that it was called off"
    with test_tabs {
  play(() => {
    it = association()
    shown = it.claimed_match()
    it.kim.send(Server.results.record(standing_of(it.kim, shown), :called_off))
    expect it.close() fails e and e.message == waiting
    expect it.pat.open_tab("/").texts(css(".to-do li"))
      == ["Agree to the result, or dispute it Against Kingston, Sat 5 Dec 2026"]
  })
}
