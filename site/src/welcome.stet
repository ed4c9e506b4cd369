// What a visitor sees: a picture of what the app is for, beside the sign-in form.
import icons { Icon }
import ../../share/clearings
import ../../share/plan { Area, Plan, Spot, Stand, Terms, Trees, Year }
import ../../share/shown_forest { Owner, ShownForest, Standing }
import ./forest_map { StillMap }
import ./sign_in { SignInForm }

pub view Welcome() {
  live forest = example()

  <main class="welcome">
    <div class="stack">
      <p class="app-name"><Icon name={icons.trees}/>"Neighbors' Felling Years"</p>
      <h1>"Three modest cuts can make one large clearing."</h1>
      <p class="muted">
        "Agree on a limit with your neighbors, pick the years for your own stands, and see every clearing before anyone starts a saw."
      </p>
      <StillMap
        forest={@forest}
        clearings={clearings.in_year(@forest.plan, 2034, 10)}
        is_labeled={true}
      />
    </div>
    <SignInForm/>
  </main>
}

// Three owners' cuts, in 2030, 2032 and 2034, which join into 5.7 ha.
fn example() -> ShownForest {
  stands = [
    stand(1, "a", 2.0, :pine, Spot { east: 0, north: 0 }, 2030),
    stand(2, "b", 1.8, :spruce, Spot { east: 160, north: 20 }, 2032),
    stand(3, "c", 1.9, :mixed, Spot { east: 290, north: -70 }, 2034),
    stand(4, "a", 2.2, :spruce, Spot { east: -30, north: -150 }, none),
    stand(5, "b", 1.7, :birch, Spot { east: 125, north: -135 }, none),
    stand(6, "c", 1.6, :pine, Spot { east: 320, north: 80 }, none),
  ]

  borders = Set.of([(1, 2), (1, 4), (1, 5), (2, 3), (2, 5), (2, 6), (3, 5), (3, 6), (4, 5)])
  ShownForest {
    id: "",
    name: "",
    surveyor_id: "",
    surveyor: "",
    owners: ["a", "b", "c"].map(id => Owner { id, name: "" }),
    my_id: "",
    standing: Standing { is_owner: false, is_surveyor: false },
    this_year: 2030,
    plan: Plan { stands: Map.of(stands, it => it), borders },
    terms: Terms { largest_clearing: 4.0, regrowth_years: 10 },
    proposal: none,
  }
}

fn stand(
  id: Int,
  owner_id: Str,
  area: Area,
  trees: Trees,
  spot: Spot,
  planned: Year?,
) -> (Int, Stand) {
  (id, Stand { number: "{id}", owner_id, area, trees, spot, planned })
}
