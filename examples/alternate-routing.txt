# Alternate routing helps under light load, and hurts in overload.
#
# Here are four separate triangles, with 24 circuits on each side. Two are offered 16 erlangs a
# side, and two are offered 30. In one of each pair, a call may only take the direct link. In the
# other, it overflows by way of the third switch. Compare their Blocking in the last report:
#
#                 Direct only   With an alternate
#   16 erlangs    about 1.3%    about 0.7%
#   30 erlangs    about 27%     about 34%
#
# Under light load, an overflowing call uses circuits that would have stood idle. In overload, it
# takes two circuits that could have carried two direct calls, and those overflow in their turn.
# Mean hops shows how often that happens.

# Light load, direct only
switch Light1 Light2 Light3
link Light1 Light2 24
link Light2 Light3 24
link Light3 Light1 24
route Light1 to Light2 via Light2
route Light2 to Light3 via Light3
route Light3 to Light1 via Light1
traffic Light1 to Light2 16
traffic Light2 to Light3 16
traffic Light3 to Light1 16

# Light load, with an alternate
switch LightAlt1 LightAlt2 LightAlt3
link LightAlt1 LightAlt2 24
link LightAlt2 LightAlt3 24
link LightAlt3 LightAlt1 24
route LightAlt1 to LightAlt2 via LightAlt2 LightAlt3
route LightAlt2 to LightAlt3 via LightAlt3 LightAlt1
route LightAlt3 to LightAlt1 via LightAlt1 LightAlt2
route LightAlt3 to LightAlt2 via LightAlt2
route LightAlt1 to LightAlt3 via LightAlt3
route LightAlt2 to LightAlt1 via LightAlt1
traffic LightAlt1 to LightAlt2 16
traffic LightAlt2 to LightAlt3 16
traffic LightAlt3 to LightAlt1 16

# Overload, direct only
switch Heavy1 Heavy2 Heavy3
link Heavy1 Heavy2 24
link Heavy2 Heavy3 24
link Heavy3 Heavy1 24
route Heavy1 to Heavy2 via Heavy2
route Heavy2 to Heavy3 via Heavy3
route Heavy3 to Heavy1 via Heavy1
traffic Heavy1 to Heavy2 30
traffic Heavy2 to Heavy3 30
traffic Heavy3 to Heavy1 30

# Overload, with an alternate
switch HeavyAlt1 HeavyAlt2 HeavyAlt3
link HeavyAlt1 HeavyAlt2 24
link HeavyAlt2 HeavyAlt3 24
link HeavyAlt3 HeavyAlt1 24
route HeavyAlt1 to HeavyAlt2 via HeavyAlt2 HeavyAlt3
route HeavyAlt2 to HeavyAlt3 via HeavyAlt3 HeavyAlt1
route HeavyAlt3 to HeavyAlt1 via HeavyAlt1 HeavyAlt2
route HeavyAlt3 to HeavyAlt2 via HeavyAlt2
route HeavyAlt1 to HeavyAlt3 via HeavyAlt3
route HeavyAlt2 to HeavyAlt1 via HeavyAlt1
traffic HeavyAlt1 to HeavyAlt2 30
traffic HeavyAlt2 to HeavyAlt3 30
traffic HeavyAlt3 to HeavyAlt1 30

run 2760    # ten calls for each erlang let the links settle, so disregard this report
run 200000
clear
