ê4 5XX¿pé¥•Ãç’Æ'ywñ¯×!òïÝåp£ôÖ‹