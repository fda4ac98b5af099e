[
  {
    "agreement": "acme-2026",
    "first_day": "2026-01-01",
    "last_day": "2026-12-31",
    "volume": 499750.00,
    "last_year_volume": 470000.00,
    "like_for_like": {
      "volume": 499750.00,
      "last_year_volume": 470000.00
    },
    "overall_change": 34750.00,
    "growth": 6.3297,
    "companies": [
      {
        "company": "acme",
        "volume": 316000.00,
        "last_year_volume": 270000.00
      },
      {
        "company": "bolt",
        "volume": 183750.00,
        "last_year_volume": 200000.00
      }
    ],
    "quarters": [
      {
        "quarter": 1,
        "bought": 190000.00,
        "returned": 0.00,
        "volume": 190000.00,
        "last_year_volume": 180000.00,
        "advanced": 3000.00
      },
      {
        "quarter": 2,
        "bought": 126000.00,
        "returned": 0.00,
        "volume": 126000.00,
        "last_year_volume": 90000.00,
        "advanced": 3000.00
      },
      {
        "quarter": 3,
        "bought": 150000.00,
        "returned": 0.00,
        "volume": 150000.00,
        "last_year_volume": 200000.00,
        "advanced": 3000.00
      },
      {
        "quarter": 4,
        "bought": 40000.00,
        "returned": 6250.00,
        "volume": 33750.00,
        "last_year_volume": 0.00,
        "advanced": 3000.00
      }
    ],
    "rebate": {
      "tiers": [
        {
          "rate": 1.0000,
          "threshold": {
            "actual": 499750.00,
            "needed": 250000.00,
            "is_met": true,
            "margin": 249750.00
          }
        },
        {
          "rate": 2.0000,
          "threshold": {
            "actual": 499750.00,
            "needed": 500000.00,
            "is_met": false,
            "margin": -250.00
          }
        }
      ],
      "growth_targets": [
        {
          "growth": 5.0000,
          "rate": 3.0000,
          "threshold": {
            "actual": 499750.00,
            "needed": 493500.00,
            "is_met": true,
            "margin": 6250.00
          }
        },
        {
          "growth": 10.0000,
          "rate": 5.0000,
          "threshold": {
            "actual": 499750.00,
            "needed": 517000.00,
            "is_met": false,
            "margin": -17250.00
          }
        }
      ],
      "mix": [
        {
          "categories": [
            "garden"
          ],
          "share": 25.0000,
          "bonus": 0.5000,
          "threshold": {
            "actual": 126000.00,
            "needed": 124937.50,
            "is_met": true,
            "margin": 1062.50
          }
        }
      ],
      "for_volume": 4997.50,
      "for_growth": 892.50,
      "for_mix": 2498.75,
      "forfeited": 0.00,
      "earned": 8388.75
    },
    "advanced": 12000.00,
    "settlement": -3611.25,
    "explanation": [
      {
        "step": "purchases",
        "figures": {
          "volume": 346000.00,
          "like_for_like": {
            "volume": 346000.00,
            "last_year_volume": 295000.00
          },
          "overall_change": 51000.00,
          "mix": [
            126000.00
          ]
        },
        "earned": 7740.00,
        "effect": -4260.00,
        "turned": [],
        "causes": []
      },
      {
        "step": "ownership",
        "figures": {
          "volume": 536000.00,
          "like_for_like": {
            "volume": 536000.00,
            "last_year_volume": 495000.00
          },
          "overall_change": 41000.00,
          "mix": [
            126000.00
          ]
        },
        "earned": 11950.00,
        "effect": 4210.00,
        "turned": [
          {
            "kind": "tier",
            "number": 2,
            "is_met": true
          },
          {
            "kind": "growth_target",
            "number": 2,
            "is_met": false
          },
          {
            "kind": "mix",
            "number": 1,
            "is_met": false
          }
        ],
        "causes": [
          {
            "id": "bolt",
            "change": {
              "volume": 190000.00,
              "like_for_like": {
                "volume": 190000.00,
                "last_year_volume": 200000.00
              },
              "overall_change": -10000.00,
              "mix": [
                0.00
              ]
            }
          }
        ]
      },
      {
        "step": "reclassifications",
        "figures": {
          "volume": 506000.00,
          "like_for_like": {
            "volume": 506000.00,
            "last_year_volume": 470000.00
          },
          "overall_change": 41000.00,
          "mix": [
            126000.00
          ]
        },
        "earned": 11200.00,
        "effect": -750.00,
        "turned": [],
        "causes": [
          {
            "id": "drill",
            "change": {
              "volume": -30000.00,
              "like_for_like": {
                "volume": -30000.00,
                "last_year_volume": -25000.00
              },
              "overall_change": 0.00,
              "mix": [
                0.00
              ]
            }
          }
        ]
      },
      {
        "step": "returns",
        "figures": {
          "volume": 499750.00,
          "like_for_like": {
            "volume": 499750.00,
            "last_year_volume": 470000.00
          },
          "overall_change": 34750.00,
          "mix": [
            126000.00
          ]
        },
        "earned": 8388.75,
        "effect": -2811.25,
        "turned": [
          {
            "kind": "tier",
            "number": 2,
            "is_met": false
          },
          {
            "kind": "mix",
            "number": 1,
            "is_met": true
          }
        ],
        "causes": [
          {
            "id": "R1",
            "change": {
              "volume": -6250.00,
              "like_for_like": {
                "volume": -6250.00,
                "last_year_volume": 0.00
              },
              "overall_change": -6250.00,
              "mix": [
                0.00
              ]
            }
          }
        ]
      }
    ]
  }
]
