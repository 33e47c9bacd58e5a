// Fills a State directly, for the tests that don't go through the routes.
import json
import random { Rng }
import ./model { Recipe, Recipes, Sols }
import ./samples { definition_with }
import ./sequence { Sequence }
import ./state { Current, SavedSequence, State }

pub fn define(edit state: State, name: Str, fields: Str) {
  current = Current { revision: state.revision_of(name) + 1, definition: definition_with(fields) }
  state.activities.put(name, current)
}

// Every sequence is Ann's. Each has its own planner's name, so that a report can't mix them up.
pub fn save(edit state: State, id: Str, planned: Sequence) {
  version = (state.sequences.get(id)?.version else 0) + 1
  saved = SavedSequence { owner: "ann", planner: "ann_{id}", version, sequence: planned }
  state.sequences.put(id, saved)
}

// A random mission, both as the server stores it and as the model has it.
pub data Mission { state: State = State {}, recipes: Recipes = Map(), plans: Sols = Map() }

pub fn Mission.set_recipe(edit self, position: Int, recipe: Recipe) {
  @recipes[position] = recipe
  define(edit @state, "a{position}", recipe.fields())
}

pub fn Mission.define_at_random(edit self, edit rng: Rng, position: Int) {
  @set_recipe(position, model.random_recipe(edit rng, @recipes, position))
}

pub fn Mission.save_at_random(edit self, edit rng: Rng, id: Str) {
  sol = model.random_sol(edit rng, @recipes, @plans, id)
  save(edit @state, id, json.decode<Sequence>(model.sequence_json(sol.plan, sol.follows)))
  @plans[id] = sol
}

pub fn Mission.saved(self, id: Str) -> SavedSequence {
  @state.sequences.get(id) else panic("the model has it")
}
