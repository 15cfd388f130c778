# Prints a history as JSON. Add any rules first, and then each object, followed by its events.
BEGIN {
  gb = 2 ^ 30
  split("31 28 31 30 31 30 31 31 30 31 30 31", month_days)
  print "{\"lifecycle\":["
}

# It's a delete if there's no class. `more` is any other fields.
function add_rule(name, after_days, class, more) {
  printf "%s{\"name\":\"%s\"", rules_added++ ? "," : "", name
  printf "%s", class ? text("op", "move") text("class", class) : text("op", "delete")
  print number("after_days", after_days) more "}"
}

function add_object(key, keeps_versions) {
  printf "%s{\"key\":\"%s\"", objects_added++ ? "]}," : "],\"objects\":[", key
  print (keeps_versions ? flag("keeps_versions") : "") ",\"events\":["
  has_events = 0
}

# Takes one event, or several with commas between them.
function add(events) {
  print (has_events ? "," : "") events
  has_events = 1
}

function end_history() { print "]}]}" }

# These return an event.
function put(at, bytes, class) { return event("put", at, number("bytes", bytes) text("class", class)) }
function move(at, class) { return event("move", at, text("class", class)) }
function internal_reads(at, times) { return event("read", at, number("count", times) flag("internal")) }
function delete_version(at, version) { return event("delete", at, number("version", version)) }
function event(op, at, more) { return "{\"op\":\"" op "\"" text("at", at) more "}" }

# These return fields, each with a comma before it.
function text(name, value) { return ",\"" name "\":\"" value "\"" }
function number(name, value) { return sprintf(",\"%s\":%.0f", name, value) }
function flag(name) { return ",\"" name "\":true" }
function old_keeping(newest) { return flag("old") number("keep_newest", newest) }

# Returns midnight on a date such as "2026-11-01", or some seconds later. It knows no leap years.
function moment(date, seconds,  parts, year, month, day) {
  split(date, parts, "-")
  year = parts[1]
  month = parts[2] + 0
  day = parts[3] + int(seconds / 86400)
  while (day > month_days[month]) {
    day -= month_days[month]
    if (++month > 12) { month = 1; year++ }
  }

  date = sprintf("%d-%02d-%02d", year, month, day)
  return sprintf("%sT%02d:%02d:%02dZ", date, seconds / 3600 % 24, seconds / 60 % 60, seconds % 60)
}
