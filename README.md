# Mitigation Credit Release Registry

An HTTP service in which regulators release a wetland bank's credits, and its sponsor sells them to permit holders. SPEC.md has the API.
