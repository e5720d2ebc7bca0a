# patchcheck

Works out the fewest stored fields that it takes to validate a partial update.
