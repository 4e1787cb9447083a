{
  "title": "Harbor Works council election",
  "seats": 7,
  "minimum": {
    "group": "woman",
    "seats": 2,
    "same_list_rule": "Rule 5a",
    "next_quotient_rule": "Rule 5b"
  },
  "lists": [
    {
      "name": "Shop Floor",
      "votes": 72,
      "candidates": [
        {
          "name": "Jonas Weber",
          "gender": "man"
        },
        {
          "name": "Aylin Demir",
          "gender": "woman"
        },
        {
          "name": "Piotr Nowak",
          "gender": "man"
        },
        {
          "name": "Karl Brandt",
          "gender": "man"
        },
        {
          "name": "Marta Silva",
          "gender": "woman"
        }
      ]
    },
    {
      "name": "Drivers",
      "votes": 56,
      "candidates": [
        {
          "name": "Omar Haddad",
          "gender": "man"
        }
      ]
    },
    {
      "name": "Warehouse",
      "votes": 36,
      "candidates": [
        {
          "name": "Luca Romano",
          "gender": "man"
        },
        {
          "name": "Sven Olsen",
          "gender": "man"
        },
        {
          "name": "Eva Fischer",
          "gender": "woman"
        }
      ]
    },
    {
      "name": "Office",
      "votes": 25,
      "candidates": [
        {
          "name": "Felix Braun",
          "gender": "man"
        },
        {
          "name": "Kim Berger",
          "gender": "diverse"
        },
        {
          "name": "Nora Klein",
          "gender": "woman"
        }
      ]
    }
  ],
  "draws": []
}
