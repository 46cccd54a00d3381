{
  "project": "/projects/0664914112d2603ffb3e2f75815a9ea2",
  "statement": {
    "fee": 1000,
    "passing": [
      1,
      2,
      3
    ],
    "passing_weight": 10,
    "accepted_by": {
      "id": "m06649141125948c11d2df5dd8d258d40",
      "name": "head"
    },
    "accepted_at": "2027-01-08T16:14:48.278Z",
    "mentor_note": "",
    "shares": [
      {
        "student": {
          "id": "m066491411290eb97b62017975c559090",
          "name": "amal"
        },
        "amount": 800,
        "weight": 8,
        "paid_for": [
          1
        ],
        "lost": [],
        "broke": [],
        "repaired": [],
        "explanation": "Was the first to pass check 1. That's 8 of the 10 in weight that was accepted. That part of the fee of 1000 is 800."
      },
      {
        "student": {
          "id": "m0664914112ac992433a796152269971e",
          "name": "bilal"
        },
        "amount": 200,
        "weight": 2,
        "paid_for": [
          2,
          3
        ],
        "lost": [],
        "broke": [
          1
        ],
        "repaired": [],
        "explanation": "Was the first to pass checks 2, 3. That's 2 of the 10 in weight that was accepted. That part of the fee of 1000 is 200. Broke check 1."
      },
      {
        "student": {
          "id": "m0664914112c0f9d534e7b562530fb4a2",
          "name": "dana"
        },
        "amount": 0,
        "weight": 0,
        "paid_for": [],
        "lost": [],
        "broke": [],
        "repaired": [
          1
        ],
        "explanation": "Wasn't the first to pass any accepted check, so the share is 0. Repaired check 1. A repair adds nothing, since a check stays with whoever passed it first."
      }
    ]
  },
  "history": {
    "handovers": [
      {
        "number": 1,
        "student": {
          "id": "m066491411290eb97b62017975c559090",
          "name": "amal"
        },
        "student_note": "",
        "mentor": {
          "id": "m06649141125948c11d2df5dd8d258d40",
          "name": "head"
        },
        "mentor_note": "",
        "recorded_at": "2027-01-08T16:14:46.062Z",
        "passing": [
          1
        ],
        "gained": [
          1
        ],
        "broken": [],
        "repaired": []
      },
      {
        "number": 2,
        "student": {
          "id": "m0664914112ac992433a796152269971e",
          "name": "bilal"
        },
        "student_note": "",
        "mentor": {
          "id": "m06649141125948c11d2df5dd8d258d40",
          "name": "head"
        },
        "mentor_note": "",
        "recorded_at": "2027-01-08T16:14:47.071Z",
        "passing": [
          2,
          3
        ],
        "gained": [
          2,
          3
        ],
        "broken": [
          1
        ],
        "repaired": []
      },
      {
        "number": 3,
        "student": {
          "id": "m0664914112c0f9d534e7b562530fb4a2",
          "name": "dana"
        },
        "student_note": "",
        "mentor": {
          "id": "m06649141125948c11d2df5dd8d258d40",
          "name": "head"
        },
        "mentor_note": "",
        "recorded_at": "2027-01-08T16:14:48.277Z",
        "passing": [
          1,
          2,
          3
        ],
        "gained": [],
        "broken": [],
        "repaired": [
          1
        ]
      }
    ],
    "reopenings": [],
    "hand_in_note": null,
    "canceled": null
  }
}
