§¸|ÙJ«×¦kOjQñy´j<C|uì’Cø†‹ÑÑè¢w¦