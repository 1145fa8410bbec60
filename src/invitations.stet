// Who sent each invitation.
