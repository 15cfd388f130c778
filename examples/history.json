{
  "objects": [
    {"key": "db/nightly.dump", "keeps_versions": true, "events": [
      {"op": "put", "at": "2026-10-20T02:00:00Z", "bytes": 536870912000, "class": "standard"},
      {"op": "put", "at": "2026-11-10T02:00:00Z", "bytes": 644245094400, "class": "standard"},
      {"op": "delete", "at": "2026-11-25T09:30:00Z", "version": 1}
    ]},
    {"key": "video/launch.mp4", "events": [
      {"op": "put", "at": "2026-08-01T12:00:00Z", "bytes": 2147483648, "class": "infrequent"},
      {"op": "read", "at": "2026-11-14T18:00:00Z", "count": 400}
    ]},
    {"key": "logs/october.tar", "events": [
      {"op": "put", "at": "2026-10-31T23:00:00Z", "bytes": 1099511627776, "class": "standard"},
      {"op": "move", "at": "2026-11-02T00:00:00Z", "class": "archive"},
      {"op": "delete", "at": "2026-11-12T00:00:00Z"}
    ]},
    {"key": "records/2019.tar", "events": [
      {"op": "put", "at": "2020-01-06T08:00:00Z", "bytes": 4398046511104, "class": "archive"}
    ]},
    {"key": "icons/logo.svg", "events": [
      {"op": "put", "at": "2026-03-03T10:15:00Z", "bytes": 2048, "class": "infrequent"}
    ]}
  ]
}
