# Camera Kit Returns

An HTTP service on Postgres that checks returned camera kits piece by piece, and untangles accessories that went back to the wrong lender.
