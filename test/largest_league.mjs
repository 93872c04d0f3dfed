#!/usr/bin/env node
// Plays the largest league that can be drawn up through the built server, with every trip at or
// near the highest cost, and checks each balance and each journey's average against sums that are
// done here. Every claim is corrected once. Every club pays in the most that it can for 14 weeks,
// and has one of those struck out, and they all settle up. The first screen's lists are checked with
// a second such league open.
import assert from "node:assert/strict";
import { spawn } from "node:child_process";
import { setTimeout as sleep } from "node:timers/promises";

const account = { email: "admin@example.com", password: "a-password" };
const env = { ...process.env, ADMIN_EMAIL: account.email, ADMIN_PASSWORD: account.password };
const server = spawn(process.env.PROGRAM, { env, stdio: "ignore" });
let cookie = "";

async function call(name, args = {}) {
  const reply = await fetch(`${process.env.URL}/_calls/${name}`, {
    method: "POST",
    headers: { "content-type": "application/json", cookie },
    body: JSON.stringify(args),
  });
  const body = await reply.text();
  assert(reply.ok, `${name}: ${reply.status} ${body}`);
  cookie ||= reply.headers.getSetCookie().map(line => line.split(";")[0]).join("; ");
  return body === "" ? null : JSON.parse(body);
}

async function signIn() {
  for (let tries = 0; tries < 300; tries++) {
    if (await fetch(`${process.env.URL}/healthz`).then(reply => reply.ok, () => false)) break;
    await sleep(100);
  }
  await call("account/sign_in", account);
}

async function drawUpLeague() {
  const club_ids = [];
  for (let number = 0; number < 30; number++) {
    club_ids.push(await call("clubs/add", { details: { name: `Club ${number}`, town: "Lucea" } }));
  }
  const season_id = await call("seasons/start", { name: "League" });
  const plan = { club_ids, first_date: "2020-01-04", days_apart: 7, has_return_matches: true };
  assert.equal(await call("league/draw", { season_id, plan }), 870);
  return { season_id, club_ids };
}

// The caller is the treasurer and a club's secretary, and nothing has been recorded yet.
async function checkFirstScreen(club_ids) {
  const season_id = await call("seasons/start", { name: "Cup" });
  const plan = { club_ids, first_date: "2020-01-04", days_apart: 7, has_return_matches: true };
  assert.equal(await call("league/draw", { season_id, plan: { ...plan, division: "Cup" } }), 870);
  const lists = await call("loose_ends/of_open_seasons");
  assert.deepEqual(
    lists.map(it => [it.season, it.jobs.length, it.loose_ends.not_claimed]),
    [["League", 58, 870], ["Cup", 58, 870]],
  );
}

// Claims for each of the club's away matches, and returns what they should count at in all.
async function playAway(season_id, club_id, spent, fare) {
  const { items } = await call("statement/of_club", { season_id, club_id });
  const away = items.filter(item => item.status === "not_claimed");
  assert.equal(away.length, 29);
  for (const { match_id } of away) {
    const { shown, result } = await call("schedule/one", { season_id, id: match_id });
    const place_id = shown.details.home_id;
    await call("fares/set", { season_id, club_id, place_id, fare: { was: null, now: fare } });
    await call("trips/add", { seen: shown, club_id, details: { spent: 1 } });
    const change = { was: { spent: 1 }, now: { spent } };
    await call("trips/update", { season_id, match_id, club_id, change });
    const { sides } = await call("schedule/one", { season_id, id: match_id });
    assert.deepEqual(sides[1].history.map(entry => entry.after), [1, spent]);
    await call("results/record", { seen: result.standing, outcome: "played" });
  }
  return away.length * Math.min(spent, fare);
}

const fare = 999_900;
const spentBy = number => 1_000_000 - 7 * number;

async function checkJourneys(season_id, club_ids) {
  const { journeys } = await call("fares/list", { season_id });
  assert.equal(journeys.length, 870);
  for (const { club_id, trips, average, is_above_fare } of journeys) {
    const spent = spentBy(club_ids.indexOf(club_id));
    assert.deepEqual([trips, average, is_above_fare], [1, spent, spent > fare]);
  }
}

const weeks = 14;
const settlement = season_id => call("settlement/of_season", { season_id });

async function payOnAccount(season_id) {
  for (let week = 0; week < weeks; week++) {
    const { positions, today } = (await settlement(season_id)).ledger;
    for (const seen of positions) {
      await call("payments/record", { seen, is_in: true, amount: 1_000_000, date: today });
    }
  }
  assert.equal((await settlement(season_id)).ledger.in_hand, weeks * 30 * 1_000_000);
}

async function settleUp(season_id) {
  for (const { id } of (await settlement(season_id)).movements.slice(0, 30)) {
    await call("payments/strike_out", { season_id, payment_id: id });
  }
  const { positions, today } = (await settlement(season_id)).ledger;
  for (const seen of positions) {
    assert.equal(seen.paid_in, (weeks - 1) * 1_000_000);
    await call("payments/record", { seen, is_in: false, amount: seen.left, date: today });
  }
  const { ledger, movements } = await settlement(season_id);
  assert(ledger.in_hand === 0 && ledger.positions.every(position => position.left === 0));
  assert.equal(movements.length, (weeks + 1) * 30);
  assert.equal(movements.filter(it => it.strike).length, 30);
}

try {
  await signIn();
  const { season_id, club_ids } = await drawUpLeague();
  const [{ id }] = await call("people/list");
  const allowed = new Map();
  for (const [number, club_id] of club_ids.entries()) {
    const was = club_ids[number - 1] ?? null;
    await call("people/set_club", { id, club_id: { was, now: club_id } });
    if (number === 0) await checkFirstScreen(club_ids);
    allowed.set(club_id, await playAway(season_id, club_id, spentBy(number), fare));
  }

  // Every club has played the same number of matches, so their shares are equal.
  const share = [...allowed.values()].reduce((sum, cost) => sum + cost) / club_ids.length;
  await payOnAccount(season_id);
  const { progress } = await call("settlement/of_season", { season_id });
  assert.equal(progress.open.balances.length, 30);
  for (const { club_id, balance } of progress.open.balances) {
    assert(Math.abs(balance - (allowed.get(club_id) - share)) < 0.01, `${club_id} has ${balance}`);
  }
  await call("closing/close", { seen: progress.open });
  await settleUp(season_id);
  await checkJourneys(season_id, club_ids);

  for (const query of ["overview/of_season", "settlement/of_season", "schedule/list", "fares/list"]) {
    const began = performance.now();
    await call(query, { season_id });
    console.log(`${query} took ${Math.round(performance.now() - began)} ms`);
  }
} finally {
  server.kill();
}
