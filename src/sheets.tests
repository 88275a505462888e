import ./helpers { recipe_text, sources_of }

const pie = """
  MMMMM----- Meal-Master
  Title: Pie
  Yield: 6

        1 c  Gravy
             Salt
  MMMMM-----LID-----
      500 g  Flour;
             -sifted

    Bake.
  MMMMM

  """

fn sheet_for(heads: Int) -> Text {
  made = plan.make(
    sources_of(
      pie + recipe_text("Gravy", "2 c", ["2|c|Water", "10|g|Flour"]),
      "Flour,10 kg,30,\nWater,tap,,",
      "2027-03-02,Lunch,Pie",
      "2027-03-02,{heads}",
      "Flour,1 kg,forever",
      "2027-03-01,Skua",
    ),
    late: 0,
  )

  kitchen_sheet(made, made.services)
}

test "a sheet has what to take out, and then each recipe after those that go into it" {
  expect sheet_for(40) == """
    Kitchen sheet for Tuesday 2027-03-02, 40 on board


    Lunch
    =====

    Take out
      ~3.37 kg  Flour  from boat of 2027-03-01, use by 2027-03-31

    Gravy: make 1 2/3 qt (recipe x 3 1/3), for the recipes below
      1 2/3 qt  Water
       ~33.3 g  Flour

    Pie: make 40 servings (recipe x 6 2/3)
       1 2/3 qt  Gravy (made above)
      as needed  Salt
                 -- LID --
       ~3.33 kg  Flour; sifted

      Directions, as written for 6 servings:
      Bake.

    """
}

test "an empty platform cooks nothing" { expect sheet_for(0).ends_with("\nNothing to cook.\n") }

test "a recipe that's served and also used is measured out for both" {
  made = plan.make(
    sources_of(
      recipe_text("Pie", "1", ["1||Gravy"]) + recipe_text("Gravy", "2", ["10|g|Flour"]),
      "Flour,10 kg,30,",
      "2027-03-02,Lunch,Pie\n2027-03-02,Lunch,Gravy",
      "2027-03-02,4",
      "Flour,1 kg,2027-03-09",
      "",
    ),
    late: 0,
  )

  expect kitchen_sheet(made, made.services).contains("""
    Take out
      60 g  Flour  from stores, use by 2027-03-09

    Gravy: make 12 servings (recipe x 6), serve 4 servings and keep the rest for the recipes below
      60 g  Flour

    """)
}
