{
  "projects": {
    "accepted": "/projects/06648fa7a6c790eb881f334ba2e065b0",
    "open": "/projects/06648fa7e48c109dc743eaf67aea2b48",
    "claimed": "/projects/06648fa82235385d6027d1f215804390"
  },
  "statement": {
    "fee": 1000,
    "passing": [
      2,
      3
    ],
    "passing_weight": 2,
    "accepted_by": {
      "id": "m06648fa7a5ecd012637a544233127921",
      "name": "head"
    },
    "accepted_at": "2027-01-08T14:20:28.217Z",
    "mentor_note": "",
    "shares": [
      {
        "student": {
          "id": "m06648fa7a63c9e9bd15dc03ce5d0cfbd",
          "name": "amal"
        },
        "amount": 0,
        "weight": 0,
        "paid_for": [],
        "lost": [
          1
        ],
        "broke": [],
        "repaired": [],
        "explanation": "Wasn't the first to pass any accepted check, so the share is 0. Also gained check 1, which failed at acceptance and so paid nobody."
      },
      {
        "student": {
          "id": "m06648fa7a667a83af521a61ca01d393e",
          "name": "bilal"
        },
        "amount": 1000,
        "weight": 2,
        "paid_for": [
          2,
          3
        ],
        "lost": [],
        "broke": [
          1
        ],
        "repaired": [],
        "explanation": "Was the first to pass checks 2, 3. That's 2 of the 2 in weight that was accepted. That part of the fee of 1000 is 1000. Broke check 1."
      }
    ]
  }
}
