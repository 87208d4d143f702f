{
  "name": "GX gearbox coverage extension",
  "serials": [{ "prefix": "GX", "first": 41000, "last": 47999 }],
  "hour_limit": 3000,
  "month_limit": 60,
  "cap": 12000,
  "parts": {
    "covered": ["GB-4410", "GB-4412"],
    "resulting_damage": ["HP-220", "OC-75"],
    "supplies": ["TO-20L", "GK-44"],
    "routine": ["EF-10", "EO-15W"]
  }
}
