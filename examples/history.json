{
  "terms": [
    {
      "id": "acme-2027", "agency": "Acme", "fee_percent": 20,
      "guarantee_days": 90, "claim_days": 14,
      "refund_scale": {"steps": [{"through_day": 30, "percent": 100}, {"through_day": 90, "percent": 50}]},
      "refund_as": "credit", "credit_days": 180,
      "replacement": {"search_days": 60, "limit": 1, "comes_first": true}
    },
    {
      "id": "birch-2027", "agency": "Birch", "fee_percent": 17.5,
      "guarantee_days": 120, "claim_days": 30,
      "also_excluded": ["role_changed"], "refund_scale": "pro_rata"
    }
  ],
  "events": [
    {"date": "2027-01-04", "hire": "ann", "type": "offer", "terms": "acme-2027", "salary": 100000, "planned_start": "2027-01-18"},
    {"date": "2027-01-25", "hire": "ann", "type": "start"},
    {"date": "2027-02-12", "hire": "ann", "type": "departure", "reason": "resigned"},
    {"date": "2027-02-15", "hire": "ann", "type": "claim", "remedy": "replacement"},
    {"date": "2027-03-01", "hire": "bo", "type": "replacement_offer", "replaces": "ann", "salary": 105000, "planned_start": "2027-03-15"},
    {"date": "2027-03-15", "hire": "bo", "type": "start", "salary": 110000},
    {"date": "2027-05-07", "hire": "bo", "type": "departure", "reason": "dismissed"},
    {"date": "2027-05-10", "hire": "bo", "type": "claim", "remedy": "refund"},

    {"date": "2027-05-17", "hire": "cy", "type": "offer", "terms": "acme-2027", "salary": 40000, "planned_start": "2027-06-01"},
    {"date": "2027-06-01", "hire": "cy", "type": "start"},

    {"date": "2027-01-11", "hire": "di", "type": "offer", "terms": "birch-2027", "salary": 80000, "planned_start": "2027-02-01"},
    {"date": "2027-02-01", "hire": "di", "type": "start"},
    {"date": "2027-02-26", "hire": "di", "type": "correction", "salary": 84000},
    {"date": "2027-03-08", "hire": "di", "type": "leave", "last_day": "2027-04-04"},
    {"date": "2027-06-04", "hire": "di", "type": "departure", "reason": "resigned"},

    {"date": "2027-02-01", "hire": "ed", "type": "offer", "terms": "birch-2027", "salary": 60000, "planned_start": "2027-03-01"},
    {"date": "2027-03-01", "hire": "ed", "type": "start"},
    {"date": "2027-04-16", "hire": "ed", "type": "departure", "reason": "layoff"},
    {"date": "2027-04-19", "hire": "ed", "type": "claim", "remedy": "refund"}
  ]
}
