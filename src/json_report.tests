import ./history { History, Put }
import ./prices { PriceTable }
import ./samples { day, expire, gb, get, june, plain, put, sample_table, varied_history }

fn report(take events: List<history.Event>) -> json.Doc {
  json.parse(render(Bill(sample_table(), History { objects: [plain(events)] }, june)))
}

test "byte-hours are written without rounding" {
  line = report([:put(Put { at: day(30) - 80m, bytes: 10, class: "hot" })]).at("lines").item(0)
  expect line.json()
    == `{"class":"hot","charge":"storage","quantity":"13 1/3","unit":"byte_hours",`
      + `"price":"0.02","per":"720000000000","amount":"0.00"}`
}

test "a line of transfer gives its tier" {
  bill = report([put(-9, 2_000 * gb, "hot"), get(1)])
  expect bill.at("lines").item(4).json()
    == `{"charge":"transfer","from_gb":100,"up_to_gb":1000,"quantity":"900000000000",`
      + `"unit":"bytes","price":"0.09","per":"1000000000","amount":"81.00"}`
  expect not bill.at("lines").item(5).at("up_to_gb").has_value()
  expect bill.at("total").text() == "171.00" and bill.at("month").text() == "2026-06"
}

test "a costlier object has both costs, their difference and both costs to date" {
  expect report([put(-9, 1_000, "cool")]).at("costlier").json()
    == `[{"key":"a","used_classes":["cool"],"cost":"0.000001280000","better_class":"hot",`
      + `"better_cost":"0.000000020000","extra":"0.000001260000","cost_to_date":"0.005001664000",`
      + `"better_cost_to_date":"0.005000026000","causes":["padding"]}]`
}

test "a report has the table's currency, a count of requests, and every named object" {
  table = PriceTable { ..sample_table(), currency: "EUR" }
  bill = json.parse(render(Bill(table, varied_history(), june)))
  expect bill.at("currency").text() == "EUR"
  expect bill.at("lines").item(1).json()
    == `{"class":"hot","charge":"reads","quantity":"1","unit":"requests",`
      + `"price":"0.4","per":"1000","amount":"0.00"}`
  expect bill.at("costlier").items().map(found => found.at("key").text()) == ["moved", "small"]
  expect bill.at("costlier").item(0).at("used_classes").json() == `["cool","archive"]`
}

test "the rules come after the named objects, and only if there are any" {
  expect render(Bill(sample_table(), History { objects: [] }, june))
    .trim()
    .ends_with(`"costlier":[]}`)

  text = render(Bill(sample_table(), History { objects: [], lifecycle: [expire(1)] }, june))
  rule = `{"name":"expire","actions":"0","bytes":"0","early_removal":"0.000000000000"}`
  expect text.trim().ends_with(`"costlier":[],"lifecycle":[` + rule + `]}`)
}
