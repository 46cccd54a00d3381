{
  "projects": {
    "accepted": "/projects/06648fc1dfe628ffbea6739045acf3d5",
    "open": "/projects/06648fc21d9338bc602550d009fcf49f",
    "claimed": "/projects/06648fc25b4c00ae9ceec1d76310207b"
  },
  "statement": {
    "fee": 1000,
    "passing": [
      2,
      3
    ],
    "passing_weight": 2,
    "accepted_by": {
      "id": "m06648fc1def010069c88126f2f526893",
      "name": "head"
    },
    "accepted_at": "2027-01-08T14:27:48.172Z",
    "mentor_note": "",
    "shares": [
      {
        "student": {
          "id": "m06648fc1df4010b59b43344afb58647d",
          "name": "amal"
        },
        "amount": 0,
        "weight": 0,
        "paid_for": [],
        "lost": [
          1
        ],
        "broke": [],
        "repaired": [],
        "explanation": "Wasn't the first to pass any accepted check, so the share is 0. Also gained check 1, which failed at acceptance and so paid nobody."
      },
      {
        "student": {
          "id": "m06648fc1df76ed92480e42a262c8b982",
          "name": "bilal"
        },
        "amount": 1000,
        "weight": 2,
        "paid_for": [
          2,
          3
        ],
        "lost": [],
        "broke": [
          1
        ],
        "repaired": [],
        "explanation": "Was the first to pass checks 2, 3. That's 2 of the 2 in weight that was accepted. That part of the fee of 1000 is 1000. Broke check 1."
      }
    ]
  }
}
