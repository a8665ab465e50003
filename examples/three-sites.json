{
  "starts": "2027-02-01",
  "shifts": [
    {"name": "Sydney", "team": "desk", "people": 2, "skills": ["billing", "api"],
     "zone": "Australia/Sydney", "days": "mon-fri", "hours": "09:00-17:30"},
    {"name": "Dublin", "team": "desk", "people": 4, "skills": ["billing", "api", "database"],
     "zone": "Europe/Dublin", "days": "mon-fri", "hours": "08:00-16:30"},
    {"name": "Denver", "team": "desk", "people": 4, "skills": ["billing", "api", "database"],
     "zone": "America/Denver", "days": "mon-fri", "hours": "08:00-16:30"},
    {"name": "Pune", "team": "engineers", "people": 2, "skills": ["billing", "api"],
     "zone": "Asia/Kolkata", "days": "mon-fri", "hours": "10:00-18:00"},
    {"name": "Seattle", "team": "engineers", "people": 2, "skills": ["api", "database"],
     "zone": "America/Los_Angeles", "days": "mon-fri", "hours": "09:00-17:00"}
  ],
  "regions": [
    {"name": "Asia", "tickets_per_week": 20, "answers_in": "90m",
     "zone": "Asia/Tokyo", "days": "mon-fri", "hours": "09:00-18:00"},
    {"name": "Europe", "tickets_per_week": 35, "answers_in": "90m",
     "zone": "Europe/Berlin", "days": "mon-fri", "hours": "08:30-17:30"},
    {"name": "Americas", "tickets_per_week": 40, "answers_in": "90m",
     "zone": "America/New_York", "days": "mon-fri", "hours": "09:00-18:00"}
  ],
  "priorities": [
    {"name": "urgent", "share": 15, "first_reply": "1h", "next_reply": "4h", "resolution": "2d"},
    {"name": "normal", "share": 60, "first_reply": "4h", "next_reply": "12h", "resolution": "5d"},
    {"name": "low", "share": 25, "first_reply": "1d", "next_reply": "3d"}
  ],
  "topics": [
    {"skill": "billing", "share": 30, "replies": 3, "reply_effort": "12m", "reopen_percent": 5,
     "escalation": {"percent": 5, "effort": "1h"}},
    {"skill": "api", "share": 50, "replies": 6, "reply_effort": "22m", "reopen_percent": 10,
     "escalation": {"percent": 20, "effort": "3h"}},
    {"skill": "database", "share": 20, "replies": 8, "reply_effort": "30m", "reopen_percent": 15,
     "escalation": {"percent": 30, "effort": "4h"}}
  ],
  "reopens_after": "16h",
  "rereading": {"base": "8m", "per_reply": "3m"}
}
