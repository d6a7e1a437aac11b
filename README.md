# Turbine event substation link

A server that receives wind turbines' events over IEC 60870-5-104, and logs them for operators.
