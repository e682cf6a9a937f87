#!/bin/sh
# Shows that a user's claims can rest on the package's. Run it after any change to a proof.
#
# A user's `stet prove` repeats the package's proofs, and takes less for granted than ours does. For
# one thing, it has to show that each position which a lemma passes on fits in a Size.
exec programs/stet.sh prove claims.stet
