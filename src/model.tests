// Tries whole bills on generated histories, against the slow model in model/.
import json
import ./history { Delete }
import ./json_report
import ./lifecycle { Rule }
import ./model/agreement { expect_agreement, real_bill }
import ./model/expected { expected_lines }
import ./model/inputs { Action, Policy, Script, Setting, Target, Wait, a_day, three_prices }
import ./model/world { World, live }
import ./text_report

test "a bill agrees with the model" (setting: Setting, scripts: [Script; 3]) {
  expect_agreement(setting, scripts)
}

// Generated scripts seldom have several rollbacks in a row.
test "every short run of puts and deletes agrees with the model" {
  actions: List<Action> = [
    :put(:large, :green),
    :delete(:current),
    :delete(:second),
    :delete(:newest),
  ]
  script = Script {
    keeps_versions: true,
    start: :first_instant,
    first: (:tiny, :red),
    steps: List.filled_by(5, _ => (Wait.some_hours, each(actions))),
  }

  expect_agreement(three_prices, [script])
}

test "a bill with rules agrees with the model" (
  setting: Setting,
  scripts: [Script; 2],
  policies: [Policy; 4],
) {
  expect_agreement(setting, scripts, policies)
}

// Generated rules seldom meet a rollback, a move back up or a change in what's kept, in the month.
test "every short run under a busy set of rules agrees with the model" {
  actions: List<Action> = [
    :put(:large, :blue),
    :put(:tiny, :blue),
    :move(:first, :blue),
    :delete(:second),
    :delete(:newest),
  ]
  waits: List<Wait> = [:ten_days, :ten_days, :no_time, :ten_days]
  script = Script {
    keeps_versions: true,
    start: :last_month,
    first: (:minimum, :blue),
    steps: waits.map(wait => (wait, each(actions))),
  }

  expect_agreement(
    three_prices,
    [script],
    [
      Policy { to: :green, after: :ten },
      Policy { to: none, after: :thirty },
      Policy { to: :red, after: :ten, keep_newest: 1 },
      Policy { to: none, after: :ten, keep_newest: 0, min_bytes: :large },
      Policy { to: none, after: :zero, keep_newest: 3 },
    ],
  )
}

test "both reports show the model's amounts, and their total" (setting: Setting, script: Script) {
  worlds = [live(script, setting, none)]
  bill = real_bill(worlds, setting)
  cents = expected_lines(worlds, setting.table()).map(line => line.cents)
  amounts = (cents + [cents.sum()]).map(each => "{each / 100}.{Int(each % 100).zero_pad(2)}")

  // The rows come after a title, a blank line and the headings, and end at the next blank line.
  rows = text_report.render(bill).lines()[3..].split_where(row => row.is_empty())[0]
  expect rows.map(row => "{row.words().last() else ""}") == amounts

  document = json.parse(json_report.render(bill))
  shown = document.at("lines").items().map(line => line.at("amount").text())
  expect shown + [document.at("total").text()] == amounts
}

test "a bill with rules is that of the history with their actions written out" (
  setting: Setting,
  script: Script,
  policies: [Policy; 4],
) {
  world = live(script, setting, none, policies)
  bill = real_bill([world], setting)
  written = real_bill([World { ..world, events: world.written_out, lifecycle: [] }], setting)
  expect (bill.lines, bill.total, bill.costlier) == (written.lines, written.total, written.costlier)
}

test "neither events nor a rule from the end of the month change its bill" (
  setting: Setting,
  script: Script,
  policies: [Policy; 3],
  late: Policy,
) {
  world = live(script, setting, none, policies)
  end = setting.month.moment(setting.month.days * a_day)
  changed = World {
    ..world,
    events: world.events.filter(event => event.at() < end),
    lifecycle: [Rule { ..late.rule("late", setting.month), from: end, until: none }]
      + world.lifecycle,
  }

  bill = real_bill([world], setting)
  other = real_bill([changed], setting)
  expect (bill.lines, bill.costlier) == (other.lines, other.costlier)
  expect bill.lifecycle == other.lifecycle[1..] and other.lifecycle[0].actions == 0
}

test "a retried delete changes nothing on a bill" (
  setting: Setting,
  script: Script,
  between: List<(Wait, Action)>,
  later: List<(Wait, Action)>,
  drawn: [Policy; 3],
) {
  policies = drawn[..each(0, 3)]
  delete = (Wait.no_time, Action.delete(:current))
  earlier = script.steps + [delete] + between.filter(((_, action)) => action is not :put(_, _))
  once = live(Script { ..script, steps: earlier + later }, setting, none, policies)
  twice = live(Script { ..script, steps: earlier + [delete] + later }, setting, none, policies)
  expect twice.events.size == once.events.size + 1
  expect real_bill([twice], setting) == real_bill([once], setting)
}

test "repeating a delete by number, at any later point, changes nothing on a bill" (
  setting: Setting,
  script: Script,
  later: [(Wait, Action); 3],
  drawn: [Policy; 3],
) {
  delete = (Wait.no_time, Action.delete(each(Target.first, :newest)))
  steps = script.steps + [delete]
  policies = drawn[..each(0, 3)]
  count = live(Script { ..script, steps }, setting, none, policies).events.size
  world = live(Script { ..script, steps: steps + later }, setting, none, policies)
  :delete(first) = world.events[count - 1] else panic("its version has been uploaded")

  bill = real_bill([world], setting)
  for place in count..=world.events.size {
    earliest = world.events[place - 1].at()
    latest = world.events.get(place)?.at() else (earliest + 24h * 20)
    for at in [earliest, earliest + (latest - earliest) / 2, latest] {
      var events = copy world.events
      events.insert(place, :delete(Delete { ..first, at }))
      expect real_bill([World { ..world, events }], setting) == bill
    }
  }
}
