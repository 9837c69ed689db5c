# Link rescue

An HTTP attachment store that works out which file a broken link meant. SPEC.md describes it.
