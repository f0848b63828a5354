From: Ann <ann@shop.example>
To: help@desk.example
Subject: The printer jams
Message-ID: <1@shop.example>

Our printer jams on every third page.
