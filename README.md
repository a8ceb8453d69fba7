# Both Banks of the River

A flood planning game for neighboring river villages, as an HTTP service. SPEC.md describes it.
