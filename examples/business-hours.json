{
  "starts": "2027-11-01",
  "shifts": [
    {"name": "Dublin", "team": "desk", "people": 3, "skills": ["billing", "api"],
     "zone": "Europe/Dublin", "days": "mon-fri", "hours": "08:00-16:30",
     "holidays": ["2027-12-24..2028-01-03"]},
    {"name": "Boston", "team": "desk", "people": 3, "skills": ["billing", "api"],
     "zone": "America/New_York", "days": "mon-fri", "hours": "09:00-17:30",
     "holidays": ["2027-11-25..2027-11-26", "2027-12-24", "2027-12-31", "2028-01-17"]},
    {"name": "Leeds", "team": "engineers", "people": 2, "skills": ["api"],
     "zone": "Europe/London", "days": "mon-fri", "hours": "09:00-17:00",
     "holidays": ["2027-12-27..2027-12-28", "2028-01-03"]}
  ],
  "regions": [
    {"name": "Europe", "tickets_per_week": 35, "answers_in": "90m",
     "zone": "Europe/Berlin", "days": "mon-fri", "hours": "09:00-17:00",
     "holidays": ["2027-12-24", "2027-12-31"]},
    {"name": "Americas", "tickets_per_week": 30, "answers_in": "90m",
     "zone": "America/Chicago", "days": "mon-sat", "hours": "08:00-20:00",
     "holidays": ["2027-11-25", "2027-12-25", "2028-01-01"],
     "business_hours": {"zone": "America/New_York", "days": "mon-fri", "hours": "09:00-17:00",
                        "holidays": ["2027-11-25", "2027-12-24", "2027-12-31"]}}
  ],
  "priorities": [
    {"name": "urgent", "share": 15, "clock": "always",
     "first_reply": "4h", "next_reply": "12h", "resolution": "3d"},
    {"name": "standard", "share": 85, "clock": "business",
     "first_reply": "8h", "next_reply": "8h", "resolution": "40h"}
  ],
  "topics": [
    {"skill": "billing", "share": 40, "replies": 3, "reply_effort": "12m", "reopen_percent": 5},
    {"skill": "api", "share": 60, "replies": 6, "reply_effort": "22m", "reopen_percent": 10,
     "escalation": {"percent": 20, "effort": "3h"}}
  ],
  "rereading": {"base": "8m", "per_reply": "3m"}
}
