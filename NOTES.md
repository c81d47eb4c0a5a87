# Notes

## Open questions
SPEC.md is a brief, so these are guesses that a herder should check.
- **Are the distances and times right for real horses?** Collars are heard for 24 hours, a band
  spreads over 1 km, and grazing horses drift 400 m an hour. None of that came from real collars.
- **Does one server serve one family?** It does here.
- **Which language does the family read?** The message is in English. Names can be in any script.

## Rules that must always hold
1. One wild position never declares a stray, whichever horse's collar sent it.
2. Every recently heard horse is in exactly one band, or is listed alone.
3. A silent collar is reported as unheard, with its last position and its age, and never as a
   stray.
4. A position that arrives late or twice never replaces a newer one, and never counts twice.
5. A position that the server has acknowledged survives a crash.
6. Only our gateway can report positions, and only our family can see where the horses are.
