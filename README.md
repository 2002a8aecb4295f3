# Windup toy design changes

An HTTP service, on Postgres, that keeps a toy studio's parts lists and the dated changes to them.
