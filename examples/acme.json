{
  "classes": [
    {
      "name": "Series B", "kind": "preferred", "preference": 10000000, "rank": 1,
      "participates": true, "cap": 20000000,
      "holders": {"Northgate Growth": 1600000, "Harbor Ventures": 400000}
    },
    {
      "name": "Series A", "kind": "preferred", "preference": 3000000, "rank": 2,
      "holders": {"Harbor Ventures": 2000000}
    },
    {"name": "Common", "kind": "common", "holders": {"Ada": 3000000, "Ben": 2000000}},
    {"name": "Early options", "kind": "options", "strike": 0.25, "holders": {"Cleo": 600000}},
    {"name": "Late options", "kind": "options", "strike": 4.00, "holders": {"Dev": 400000}}
  ]
}
