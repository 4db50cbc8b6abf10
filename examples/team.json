{
  "people": [
    {
      "name": "Ana",
      "hours": {
        "start": 540,
        "end": 1020,
        "days": [
          "monday",
          "tuesday",
          "wednesday",
          "thursday",
          "friday"
        ]
      },
      "zone": {
        "first_offset": -300,
        "changes": [
          {
            "at": 29549220,
            "offset": -240
          },
          {
            "at": 29891880,
            "offset": -300
          },
          {
            "at": 30083460,
            "offset": -240
          },
          {
            "at": 30426120,
            "offset": -300
          },
          {
            "at": 30607620,
            "offset": -240
          },
          {
            "at": 30950280,
            "offset": -300
          }
        ]
      }
    },
    {
      "name": "Ben",
      "hours": {
        "start": 540,
        "end": 1050,
        "days": [
          "monday",
          "tuesday",
          "wednesday",
          "thursday",
          "friday"
        ]
      },
      "zone": {
        "first_offset": 0,
        "changes": [
          {
            "at": 29579100,
            "offset": 60
          },
          {
            "at": 29881500,
            "offset": 0
          },
          {
            "at": 30103260,
            "offset": 60
          },
          {
            "at": 30415740,
            "offset": 0
          },
          {
            "at": 30627420,
            "offset": 60
          },
          {
            "at": 30939900,
            "offset": 0
          }
        ]
      }
    },
    {
      "name": "Chitra",
      "hours": {
        "start": 600,
        "end": 1140,
        "days": [
          "monday",
          "tuesday",
          "wednesday",
          "thursday",
          "friday"
        ]
      },
      "zone": {
        "first_offset": 330,
        "changes": []
      }
    },
    {
      "name": "Dai",
      "hours": {
        "start": 480,
        "end": 960,
        "days": [
          "monday",
          "tuesday",
          "wednesday",
          "thursday",
          "friday"
        ]
      },
      "zone": {
        "first_offset": 660,
        "changes": [
          {
            "at": 29588640,
            "offset": 600
          },
          {
            "at": 29850720,
            "offset": 660
          },
          {
            "at": 30112800,
            "offset": 600
          },
          {
            "at": 30374880,
            "offset": 660
          },
          {
            "at": 30636960,
            "offset": 600
          },
          {
            "at": 30899040,
            "offset": 660
          }
        ]
      }
    }
  ],
  "meetings": [
    {
      "title": "All hands",
      "home": 0,
      "first_day": 20459,
      "turns": [
        480
      ],
      "length": 60,
      "every_weeks": 1,
      "absent": [],
      "decisions": []
    },
    {
      "title": "Pacific handover",
      "home": 0,
      "first_day": 20460,
      "turns": [
        990
      ],
      "length": 30,
      "every_weeks": 1,
      "absent": [
        1,
        2
      ],
      "decisions": []
    },
    {
      "title": "Design review",
      "home": 1,
      "first_day": 20461,
      "turns": [
        780
      ],
      "length": 60,
      "every_weeks": 2,
      "absent": [
        3
      ],
      "decisions": []
    },
    {
      "title": "Release watch",
      "home": 0,
      "first_day": 20457,
      "turns": [
        150
      ],
      "length": 15,
      "every_weeks": 1,
      "absent": [
        1,
        2
      ],
      "decisions": []
    }
  ]
}
