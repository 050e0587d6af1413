{
  "candidates": ["Noor Haddad", "Emil Novak", "Yuna Park", "Tomás Reis", "Alice Brandt", "Kofi Mensah"],
  "is_order_fixed": true,
  "judges": [
    {
      "name": "Prof. Ito",
      "ranking": [["Yuna Park"], ["Emil Novak"], ["Noor Haddad"], ["Alice Brandt", "Tomás Reis"]],
      "abstains_on": ["Kofi Mensah"]
    },
    {
      "name": "Prof. Roth",
      "ranking": [["Emil Novak"], ["Noor Haddad"], ["Yuna Park"], ["Kofi Mensah"], ["Tomás Reis"], ["Alice Brandt"]]
    },
    {
      "name": "Dr. Okafor",
      "ranking": [["Noor Haddad"], ["Yuna Park"], ["Emil Novak"], ["Alice Brandt"], ["Tomás Reis"], ["Kofi Mensah"]]
    },
    {
      "name": "Ms. Laurent",
      "ranking": [["Yuna Park"], ["Emil Novak", "Kofi Mensah"], ["Tomás Reis", "Alice Brandt"]],
      "abstains_on": ["Noor Haddad"]
    },
    {
      "name": "Mr. Silva",
      "ranking": [["Emil Novak"], ["Kofi Mensah"], ["Noor Haddad"], ["Alice Brandt", "Tomás Reis"]],
      "abstains_on": ["Yuna Park"]
    }
  ]
}
