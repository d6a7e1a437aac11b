# Notes

## Open questions about the spec
- **Which side connects?** In IEC 60870-5-104 the controlling station usually dials. SPEC.md has the turbines dial and the server start data transfer, so this server listens and is the controlling station. A controller has to be set up to connect out.
- **May an event be logged twice?** If a link breaks after an event is logged and before the turbine gets the acknowledgment, the turbine may send it again. The protocol can't tell that from a new event, so both are logged. A repeat seemed safer than a loss.
- **How long is the log kept?** SPEC.md doesn't say, so nothing is ever removed.

## Rules that must always hold
1. An event that the server has acknowledged is in the log, and stays there, even if the power fails.
2. The server never has more data frames waiting for a turbine's acknowledgment than the send window allows, even when sequence numbers wrap around.
3. The server never takes in more data frames than the receive window allows before it acknowledges them, even when sequence numbers wrap around.
4. A frame that's out of sequence closes its link, and is neither logged nor acknowledged.
5. A link closes when an acknowledgment, a test reply or the start's confirmation is overdue. A turbine that answers in time keeps its link.
6. One turbine's bad link never closes or holds up another's.
