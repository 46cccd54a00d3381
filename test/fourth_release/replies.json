{
  "projects": {
    "corrected": "/projects/066493dfa75ae8a5cd684f5a45fc2b8d",
    "repaired": "/projects/066493dfa75ae9a2effadc1a77b4eccb",
    "accepted": "/projects/066493dfa75ed09f9930b898e898af01"
  },
  "views": {
    "corrected": {
      "id": "066493dfa75ae8a5cd684f5a45fc2b8d",
      "title": "corrected",
      "fee": 1000,
      "on_offer": 0,
      "status": "open",
      "worker": null,
      "claims": 0,
      "claimed_by_you": false,
      "claims_close_at": null,
      "description": "",
      "skills": [
        "web"
      ],
      "claim_window_seconds": 1,
      "checks": [
        {
          "number": 1,
          "name": "a check",
          "weight": 8,
          "dropped": true,
          "passing": true,
          "earned": true,
          "reward": null
        },
        {
          "number": 2,
          "name": "a check",
          "weight": 1,
          "dropped": false,
          "passing": true,
          "earned": true,
          "reward": null
        },
        {
          "number": 3,
          "name": "a check",
          "weight": 1,
          "dropped": false,
          "passing": false,
          "earned": false,
          "reward": null
        }
      ]
    },
    "repaired": {
      "id": "066493dfa75ae9a2effadc1a77b4eccb",
      "title": "repaired",
      "fee": 1000,
      "on_offer": 0,
      "status": "complete",
      "worker": null,
      "claims": 0,
      "claimed_by_you": false,
      "claims_close_at": null,
      "description": "",
      "skills": [
        "web"
      ],
      "claim_window_seconds": 1,
      "checks": [
        {
          "number": 1,
          "name": "a check",
          "weight": 1,
          "dropped": false,
          "passing": true,
          "earned": true,
          "reward": null
        },
        {
          "number": 2,
          "name": "a check",
          "weight": 1,
          "dropped": false,
          "passing": true,
          "earned": true,
          "reward": null
        }
      ]
    },
    "accepted": {
      "id": "066493dfa75ed09f9930b898e898af01",
      "title": "accepted",
      "fee": 1000,
      "on_offer": 0,
      "status": "accepted",
      "worker": null,
      "claims": 0,
      "claimed_by_you": false,
      "claims_close_at": null,
      "description": "",
      "skills": [
        "web"
      ],
      "claim_window_seconds": 1,
      "checks": [
        {
          "number": 1,
          "name": "a check",
          "weight": 1,
          "dropped": false,
          "passing": false,
          "earned": true,
          "reward": null
        },
        {
          "number": 2,
          "name": "a check",
          "weight": 1,
          "dropped": false,
          "passing": true,
          "earned": true,
          "reward": null
        },
        {
          "number": 3,
          "name": "a check",
          "weight": 1,
          "dropped": true,
          "passing": true,
          "earned": true,
          "reward": null
        }
      ]
    }
  },
  "histories": {
    "corrected": {
      "handovers": [
        {
          "number": 1,
          "student": {
            "id": "m066493dfa71c7cf68d637b5811b5a20e",
            "name": "amal"
          },
          "student_note": "",
          "mentor": {
            "id": "m066493dfa6e1d05d7212ef11f8242a7e",
            "name": "head"
          },
          "mentor_note": "",
          "recorded_at": "2027-01-08T19:22:16.533Z",
          "passing": [
            1,
            2
          ],
          "corrected_from": [
            1,
            2
          ],
          "gained": [
            1,
            2
          ],
          "broken": [],
          "repaired": []
        }
      ],
      "reopenings": [],
      "rewards": [],
      "hand_in_note": null,
      "canceled": null
    },
    "repaired": {
      "handovers": [
        {
          "number": 1,
          "student": {
            "id": "m066493dfa71c7cf68d637b5811b5a20e",
            "name": "amal"
          },
          "student_note": "",
          "mentor": {
            "id": "m066493dfa6e1d05d7212ef11f8242a7e",
            "name": "head"
          },
          "mentor_note": "",
          "recorded_at": "2027-01-08T19:22:17.542Z",
          "passing": [
            1,
            2
          ],
          "gained": [
            1,
            2
          ],
          "broken": [],
          "repaired": []
        },
        {
          "number": 2,
          "student": {
            "id": "m066493dfa73f22309261362d29067414",
            "name": "bilal"
          },
          "student_note": "",
          "mentor": {
            "id": "m066493dfa6e1d05d7212ef11f8242a7e",
            "name": "head"
          },
          "mentor_note": "",
          "recorded_at": "2027-01-08T19:22:18.751Z",
          "passing": [
            1,
            2
          ],
          "gained": [],
          "broken": [],
          "repaired": [
            2
          ]
        }
      ],
      "reopenings": [
        {
          "after": 1,
          "failing": [
            2
          ],
          "mentor": {
            "id": "m066493dfa6e1d05d7212ef11f8242a7e",
            "name": "head"
          },
          "mentor_note": "",
          "at": "2027-01-08T19:22:17.543Z"
        }
      ],
      "rewards": [],
      "hand_in_note": null,
      "canceled": null
    },
    "accepted": {
      "handovers": [
        {
          "number": 1,
          "student": {
            "id": "m066493dfa71c7cf68d637b5811b5a20e",
            "name": "amal"
          },
          "student_note": "",
          "mentor": {
            "id": "m066493dfa6e1d05d7212ef11f8242a7e",
            "name": "head"
          },
          "mentor_note": "",
          "recorded_at": "2027-01-08T19:22:19.960Z",
          "passing": [
            1,
            2,
            3
          ],
          "gained": [
            1,
            2,
            3
          ],
          "broken": [],
          "repaired": []
        }
      ],
      "reopenings": [
        {
          "after": 1,
          "failing": [
            1
          ],
          "mentor": {
            "id": "m066493dfa6e1d05d7212ef11f8242a7e",
            "name": "head"
          },
          "mentor_note": "",
          "at": "2027-01-08T19:22:19.962Z"
        }
      ],
      "rewards": [],
      "hand_in_note": null,
      "canceled": null
    }
  },
  "statement": {
    "fee": 1000,
    "passing": [
      1
    ],
    "passing_weight": 3,
    "accepted_by": {
      "id": "m066493dfa6e1d05d7212ef11f8242a7e",
      "name": "head"
    },
    "accepted_at": "2027-01-08T19:22:19.963Z",
    "mentor_note": "",
    "shares": [
      {
        "student": {
          "id": "m066493dfa71c7cf68d637b5811b5a20e",
          "name": "amal"
        },
        "amount": 1000,
        "reward": 0,
        "weight": 3,
        "paid_for": [
          1,
          2,
          3
        ],
        "lost": [],
        "broke": [],
        "repaired": [],
        "explanation": "Was the first to pass checks 1, 2, 3. That's 3 of the 3 in weight that was accepted. That part of the fee of 1000 is 1000. That includes check 2, which the mentor waived at acceptance. That includes check 3, which a mentor later dropped."
      }
    ]
  }
}
