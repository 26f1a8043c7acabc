# Product Choice Study

An HTTP service that asks panelists to choose between invented offers, and then works out from their sealed choices how much each feature matters.
