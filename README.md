# burnguard

A package that tallies how long each screen pixel has glowed, then shifts and dims a kiosk's fixed
graphics to spread the wear.
