# Where the Cargo Went Missing

An HTTP service on Postgres that compares shore and ship measurements of liquid cargo, corrects for each tanker's habitual bias, and places a shortage at loading, at sea or at discharge.
