{
  "age_on": "january_1",
  "age_groups": [
    { "name": "U8", "min_age": 4, "max_age": 7 },
    { "name": "U10", "min_age": 8, "max_age": 9 },
    { "name": "U12", "min_age": 10, "max_age": 11 },
    { "name": "U15", "min_age": 12, "max_age": 14 },
    { "name": "15 and over", "min_age": 15 }
  ],
  "judging": { "ties": "highest_place", "merged_ages": "whole_field", "merged_levels": "own_group" },
  "dances": [
    { "name": "reel", "shoe": "soft" },
    { "name": "light jig", "shoe": "soft", "counts_for_championship": false },
    { "name": "single jig", "shoe": "soft", "counts_for_championship": false },
    { "name": "slip jig", "shoe": "soft" },
    { "name": "treble jig", "shoe": "hard" },
    { "name": "hornpipe", "shoe": "hard" }
  ],
  "grades": [
    {
      "name": "beginner",
      "max_age": 11,
      "placings": [{ "places": 3, "competed": 5 }],
      "move_up": "next_year"
    },
    {
      "name": "novice",
      "placings": [{ "places": 1, "competed": 5 }, { "places": 2, "competed": 20 }],
      "move_up": "at_once"
    },
    { "name": "prizewinner", "min_age": 7, "placings": [{ "places": 1, "competed": 5 }] }
  ],
  "links": [{ "from": "light jig", "to": "single jig" }],
  "championship": {
    "soft_shoe": 1,
    "hard_shoe": 1,
    "closes_grades": true,
    "levels": [
      {
        "name": "preliminary",
        "min_age": 8,
        "placings": [{ "places": 1, "competed": 5 }],
        "wins": 2,
        "move_up": "next_year",
        "win_limit": 3
      },
      { "name": "open", "min_age": 8 }
    ]
  }
}
