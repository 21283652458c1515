expect names([:ada]) == "Ada"
expect names([:ada, :ben, :gus]) == "Ada, Ben and Gus"
expect describe(:hidden([:dev, :gus])) == "hidden by Dev and Gus"
expect describe(:caught([])) == "CAUGHT"
expect describe(:caught([:finn])) == "CAUGHT, betrayed by Finn"
expect describe_walk(2, plain.middle, plain.middle) == "Turn 2 of 20. The seeker stands still."

expect describe_walk(3, plain.middle, Spot { east: -1, north: 1 })
  == "Turn 3 of 20. The seeker walks northwest."

expect describe_call([:ada, :ben]) == `The seeker calls, "I'm coming for Ada and Ben!"`
expect describe_call(Child.all).size <= 80
