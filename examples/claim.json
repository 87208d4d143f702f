{
  "serial": "GX-43127",
  "delivered_on": "2022-03-15",
  "failed_on": "2025-09-18",
  "readings": [
    { "date": "2025-08-01", "hours": 2310 },
    { "date": "2025-10-02", "hours": 2620 }
  ],
  "invoices": [
    {
      "dealer": "Valley Ag",
      "number": "7731",
      "date": "2025-10-02",
      "jobs": [
        {
          "name": "Gearbox",
          "parts": [{ "number": "GB-4410", "amount": 5200 }, { "number": "TO-20L", "amount": 300 }],
          "labor": 900,
          "hours": 9
        },
        {
          "name": "Pump",
          "parts": [{ "number": "HP-220", "amount": 700 }],
          "labor": 100,
          "hours": 1,
          "caused_by_failure": true
        },
        { "name": "Clutch", "parts": [{ "number": "CL-90", "amount": 800 }], "labor": 500, "hours": 5 },
        { "name": "Service", "parts": [{ "number": "EF-10", "amount": 150 }], "labor": 150 }
      ],
      "shared_labor": [
        { "name": "Split tractor", "amount": 1200, "jobs": ["Gearbox", "Pump", "Clutch"] }
      ],
      "tax": 500,
      "total": 10500,
      "payments": [
        { "payer": "Ann Okafor", "amount": 7875, "proof": "check 1042" },
        { "payer": "Prairie Mutual", "amount": 2625, "proof": "remittance 88-310" }
      ]
    }
  ],
  "goodwill": [{ "payer": "Ann Okafor", "amount": 1500 }]
}
