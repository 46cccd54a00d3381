{
  "projects": {
    "open": "/projects/066491fccb2c28e7b529646b81cf7ec4",
    "accepted": "/projects/066491fcdac458751f444c0c81aba694"
  },
  "views": [
    {
      "id": "066491fccb2c28e7b529646b81cf7ec4",
      "title": "open",
      "fee": 1000,
      "on_offer": 50,
      "status": "open",
      "worker": null,
      "claims": 0,
      "claimed_by_you": false,
      "claims_close_at": null,
      "description": "",
      "skills": [
        "web"
      ],
      "claim_window_seconds": 1,
      "checks": [
        {
          "number": 1,
          "name": "a check",
          "weight": 3,
          "passing": true,
          "earned": true,
          "reward": null
        },
        {
          "number": 2,
          "name": "a check",
          "weight": 1,
          "passing": true,
          "earned": true,
          "reward": null
        },
        {
          "number": 3,
          "name": "a check",
          "weight": 4,
          "passing": false,
          "earned": true,
          "reward": 50
        }
      ]
    },
    {
      "id": "066491fcdac458751f444c0c81aba694",
      "title": "accepted",
      "fee": 1000,
      "on_offer": 0,
      "status": "accepted",
      "worker": null,
      "claims": 0,
      "claimed_by_you": false,
      "claims_close_at": null,
      "description": "",
      "skills": [
        "web"
      ],
      "claim_window_seconds": 1,
      "checks": [
        {
          "number": 1,
          "name": "a check",
          "weight": 3,
          "passing": true,
          "earned": true,
          "reward": null
        },
        {
          "number": 2,
          "name": "a check",
          "weight": 1,
          "passing": true,
          "earned": true,
          "reward": null
        },
        {
          "number": 3,
          "name": "a check",
          "weight": 4,
          "passing": true,
          "earned": true,
          "reward": null
        }
      ]
    }
  ],
  "histories": [
    {
      "handovers": [
        {
          "number": 1,
          "student": {
            "id": "m066491fccaf470925932314c6945cab7",
            "name": "amal"
          },
          "student_note": "Done",
          "mentor": {
            "id": "m066491fccabae0f1bb202953d59cd187",
            "name": "head"
          },
          "mentor_note": "Misread",
          "recorded_at": "2027-01-08T17:07:15.487Z",
          "passing": [
            1,
            2,
            3
          ],
          "corrected_from": [
            1
          ],
          "gained": [
            1,
            2,
            3
          ],
          "broken": [],
          "repaired": []
        }
      ],
      "reopenings": [
        {
          "after": 1,
          "failing": [
            3
          ],
          "mentor": {
            "id": "m066491fccabae0f1bb202953d59cd187",
            "name": "head"
          },
          "mentor_note": "Fails for the client",
          "at": "2027-01-08T17:07:15.491Z"
        }
      ],
      "rewards": [
        {
          "number": 1,
          "check": 3,
          "amount": 50,
          "mentor": {
            "id": "m066491fccabae0f1bb202953d59cd187",
            "name": "head"
          },
          "mentor_note": "",
          "at": "2027-01-08T17:07:15.494Z",
          "after": 1,
          "status": "open",
          "winner": null
        }
      ],
      "hand_in_note": null,
      "canceled": null
    },
    {
      "handovers": [
        {
          "number": 1,
          "student": {
            "id": "m066491fccaf470925932314c6945cab7",
            "name": "amal"
          },
          "student_note": "Done",
          "mentor": {
            "id": "m066491fccabae0f1bb202953d59cd187",
            "name": "head"
          },
          "mentor_note": "Misread",
          "recorded_at": "2027-01-08T17:07:16.518Z",
          "passing": [
            1,
            2,
            3
          ],
          "corrected_from": [
            1
          ],
          "gained": [
            1,
            2,
            3
          ],
          "broken": [],
          "repaired": []
        },
        {
          "number": 2,
          "student": {
            "id": "m066491fccb122b5767e4259e3f001c32",
            "name": "bilal"
          },
          "student_note": "Done",
          "mentor": {
            "id": "m066491fccabae0f1bb202953d59cd187",
            "name": "head"
          },
          "mentor_note": "",
          "recorded_at": "2027-01-08T17:07:17.733Z",
          "passing": [
            1,
            2,
            3
          ],
          "gained": [],
          "broken": [],
          "repaired": [
            3
          ]
        }
      ],
      "reopenings": [
        {
          "after": 1,
          "failing": [
            3
          ],
          "mentor": {
            "id": "m066491fccabae0f1bb202953d59cd187",
            "name": "head"
          },
          "mentor_note": "Fails for the client",
          "at": "2027-01-08T17:07:16.519Z"
        }
      ],
      "rewards": [
        {
          "number": 1,
          "check": 3,
          "amount": 50,
          "mentor": {
            "id": "m066491fccabae0f1bb202953d59cd187",
            "name": "head"
          },
          "mentor_note": "",
          "at": "2027-01-08T17:07:16.519Z",
          "after": 1,
          "status": "won",
          "winner": {
            "id": "m066491fccb122b5767e4259e3f001c32",
            "name": "bilal"
          }
        }
      ],
      "hand_in_note": null,
      "canceled": null
    }
  ],
  "statement": {
    "fee": 1000,
    "passing": [
      1,
      3
    ],
    "passing_weight": 8,
    "accepted_by": {
      "id": "m066491fccabae0f1bb202953d59cd187",
      "name": "head"
    },
    "accepted_at": "2027-01-08T17:07:17.735Z",
    "mentor_note": "",
    "shares": [
      {
        "student": {
          "id": "m066491fccaf470925932314c6945cab7",
          "name": "amal"
        },
        "amount": 1000,
        "reward": 0,
        "weight": 8,
        "paid_for": [
          1,
          2,
          3
        ],
        "lost": [],
        "broke": [],
        "repaired": [],
        "explanation": "Was the first to pass checks 1, 2, 3. That's 8 of the 8 in weight that was accepted. That part of the fee of 1000 is 1000. That includes check 2, which the mentor waived at acceptance."
      },
      {
        "student": {
          "id": "m066491fccb122b5767e4259e3f001c32",
          "name": "bilal"
        },
        "amount": 0,
        "reward": 50,
        "weight": 0,
        "paid_for": [],
        "lost": [],
        "broke": [],
        "repaired": [
          3
        ],
        "explanation": "Wasn't the first to pass any accepted check, so the share is 0. Repaired check 3. Won a reward of 50 for check 3. The school pays rewards on top of the fee."
      }
    ]
  },
  "earned": [
    1000,
    50
  ]
}
