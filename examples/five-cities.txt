# Five switches. The link from York to Hull is the bottleneck.
switch Bath Derby York Leeds Hull

link Bath  Derby 3
link Bath  Leeds 1
link Derby York  2
link Derby Leeds 1
link York  Hull  1
link Leeds Hull  2

# Each switch tries its neighbors in the order given.
route Bath  to Hull  via Derby Leeds
route Derby to Hull  via York Leeds
route York  to Hull  via Hull
route Leeds to Hull  via Hull Derby

route Derby to Bath  via Bath Leeds
route York  to Bath  via Derby Hull
route Leeds to Bath  via Bath Derby
route Hull  to Bath  via York Leeds

route Bath  to Derby via Derby Leeds
route York  to Derby via Derby Hull
route Leeds to Derby via Derby Bath
route Hull  to Derby via York Leeds

route Bath  to York  via Derby Leeds
route Derby to York  via York Leeds
route Leeds to York  via Derby Hull
route Hull  to York  via York Leeds

route Bath  to Leeds via Leeds Derby
route Derby to Leeds via Leeds Bath
route York  to Leeds via Hull Derby
route Hull  to Leeds via Leeds York

call ann from Bath to Hull   # gets its first choice all the way
call bob from Bath to Hull   # cranks back from York, and Derby tries Leeds
call cat from Bath to Hull   # cranks back to Bath, which tries Leeds
call dan from Derby to Hull  # is refused
release ann
call eve from Hull to Bath   # takes the circuits that ann freed
release bob
release cat
release dan
release eve
