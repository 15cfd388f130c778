// Prices a month of stored objects: `Bill(table, history, month)`.
//
// This is all that a caller can use. Each type is explained where it's declared, in src/.
pub module

import ./src/activity
import ./src/bill
import ./src/costlier
import ./src/cycle
import ./src/exact
import ./src/history
import ./src/json_report
import ./src/lifecycle
import ./src/prices
import ./src/text_report
import ./src/timeline
import ./src/usage

// What the storage division charges.
pub type PriceTable = prices.PriceTable
pub type Classes = prices.Classes
pub type StorageClass = prices.StorageClass
pub type Tiers = prices.Tiers
pub type Tier = prices.Tier
pub type Price = prices.Price
pub type Name = prices.Name
pub type Count = prices.Count
pub type Positive = prices.Positive

// What the customer did.
pub type History = history.History
pub type Object = history.Object
pub type Event = history.Event
pub type Put = history.Put
pub type Move = history.Move
pub type Read = history.Read
pub type Delete = history.Delete
pub type VersionNumber = history.VersionNumber
pub type Rule = lifecycle.Rule
pub type Op = lifecycle.Op

// The bill.
pub type Bill = bill.Bill
pub type Line = bill.Line
pub type Item = bill.Item
pub type Charge = usage.Charge
pub type Unit = usage.Unit
pub type Money = exact.Money
pub type Costlier = costlier.Costlier
pub type Activity = activity.Activity
pub type Fraction = exact.Fraction

// Why a history is refused.
pub type RepeatedKey = history.RepeatedKey
pub type BadEvent = timeline.BadEvent
pub type Mistake = timeline.Mistake
pub type BadRule = lifecycle.BadRule
pub type Flaw = lifecycle.Flaw
pub type BadBillingDay = cycle.BadBillingDay

// Writes a bill for a person to read.
pub fn render_text(priced: Bill) -> Text { text_report.render(priced) }

// Writes a bill for a program to read.
pub fn render_json(priced: Bill) -> Text { json_report.render(priced) }
