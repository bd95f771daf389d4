{"number": 101, "title": "Set up the VPN", "body": "Install the VPN client from the software portal, sign in with your work account and approve the prompt on your phone. If the VPN drops, restart the client.", "archived": false}
{"number": 102, "title": "Password rules", "body": "A password has at least fourteen characters and is never shared. We no longer make you change it every quarter.", "archived": false}
{"number": 103, "title": "Locked out of your account", "body": "To reset your password, open the account portal and choose Reset. The reset link is sent to your phone, and your new password works at once.", "archived": false}
{"number": 104, "title": "Reset a meeting room screen", "body": "Hold the power button for ten seconds, and wait for the calendar to come back.", "archived": false}
{"number": 105, "title": "Password reset by help desk ticket", "body": "File a ticket to reset your password, and wait two days.", "archived": true}
{"number": 106, "title": "Parental leave in Canada", "body": "Tell your manager eight weeks ahead, and send the form to payroll. Pay is topped up for twenty weeks. Quebec has its own plan, so ask payroll which of the forms applies to you.", "archived": false}
{"number": 107, "title": "Parental leave in Ireland", "body": "Tell your manager six weeks ahead, and send the form to payroll. Pay is topped up for twenty weeks. You can take the last seven weeks at any time in two years.", "archived": false}
{"number": 108, "title": "Annual leave", "body": "Book your days in the people portal. Up to five days carry over into next year.", "archived": false}
{"number": 109, "title": "Travel expenses", "body": "Claim flights, trains and hotels within thirty days. Attach a photo of each receipt to the claim.", "archived": false}
{"number": 110, "title": "Home office budget", "body": "You can claim a desk, a chair and a screen as expenses. Claim them under home office expenses, with the receipt.", "archived": false}
{"number": 111, "title": "Working abroad", "body": "You may work abroad for twenty days a year. Hotel networks aren't safe, so always use the VPN.", "archived": false}
{"number": 112, "title": "Fax machines", "body": "The fax machine is on the second floor.", "archived": true}
