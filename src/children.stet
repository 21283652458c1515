// The hiders. They're named from the smallest to the largest, so that a player can tell at a
// glance who can hide whom.
import ./plain { Spot }
import ./sight { Figure, Girth }

pub table Child | title: Str | girth: Girth {
  ada           | "Ada"      | 3
  ben           | "Ben"      | 4
  cleo          | "Cleo"     | 5
  dev           | "Dev"      | 6
  elsa          | "Elsa"     | 7
  finn          | "Finn"     | 8
  gus           | "Gus"      | 9
}

pub fn Child.initial(self) -> Text { @title.first_bytes(1) }

pub fn Child.at(self, spot: Spot) -> Figure { Figure { spot, girth: @girth } }

pub data Hider { child: Child, spot: Spot, is_caught: Bool = false }

pub fn Hider.figure(self) -> Figure { @child.at(@spot) }
