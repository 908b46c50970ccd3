# Water In, Sewage Out

An HTTP service, on Postgres, that estimates the water and sewage tanks in an Arctic town's homes and
orders truck visits so that neither tank shuts a household down.
