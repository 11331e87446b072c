Scenarios, with 3 games left

Top seed (seed 1)
  Cedar gets it in 6 of 8, and needs no help:
    if Cedar beats Birch State
    or Juniper beats Elm Tech
  Cedar is in an open tie for it in 1 of 8:
    if Maple beats Alder, Birch State beats Cedar and Elm Tech beats Juniper
  Elm Tech gets it in 1 of 8:
    if Alder beats Maple, Birch State beats Cedar and Elm Tech beats Juniper
  Elm Tech is in an open tie for it in 1 of 8:
    if Maple beats Alder, Birch State beats Cedar and Elm Tech beats Juniper
  Out: Alder, Birch State, Juniper and Maple

Bye (seeds 1-2)
  Clinched: Cedar
  Elm Tech gets it in 4 of 8, and needs no help:
    if Elm Tech beats Juniper
  Alder gets it in 2 of 8:
    if Alder beats Maple and Juniper beats Elm Tech
  Juniper gets it in 2 of 8:
    if Maple beats Alder and Juniper beats Elm Tech
  Out: Birch State and Maple

Play-in game (seeds 4-5)
  Maple gets it in 4 of 8:
    if Cedar beats Birch State
  Maple is in an open tie for it in 1 of 8:
    if Maple beats Alder, Birch State beats Cedar and Elm Tech beats Juniper
  Birch State gets it in 3 of 8:
    if Alder beats Maple and Birch State beats Cedar
    or Birch State beats Cedar and Juniper beats Elm Tech
  Birch State is in an open tie for it in 1 of 8:
    if Maple beats Alder, Birch State beats Cedar and Elm Tech beats Juniper
  Juniper gets it in 3 of 8:
    if Alder beats Maple and Elm Tech beats Juniper
    or Cedar beats Birch State and Elm Tech beats Juniper
  Juniper is in an open tie for it in 1 of 8:
    if Maple beats Alder, Birch State beats Cedar and Elm Tech beats Juniper
  Alder gets it in 2 of 8:
    if Maple beats Alder and Juniper beats Elm Tech
  Alder is in an open tie for it in 1 of 8:
    if Maple beats Alder, Birch State beats Cedar and Elm Tech beats Juniper
  Elm Tech gets it in 2 of 8:
    if Alder beats Maple and Juniper beats Elm Tech
  Out: Cedar
