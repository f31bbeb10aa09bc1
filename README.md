# tree_automata

A Stet package that describes sets of trees by bottom-up state rules.
